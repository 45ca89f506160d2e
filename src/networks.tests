// Small networks that the tests of several subjects use.
import ./network { Network }
import ./network_files

// Karen, Ngong, Westlands and Kangemi are each both a stage and a neighborhood.
pub fn western() -> Network {
  network_files.parse(
    stages_csv: """
      id,name,neighborhood
      kencom,Kencom,CBD
      adams,Adams Arcade,Kilimani
      karen,Karen,Karen
      ngong,Ngong,Ngong
      westlands,Westlands,Westlands
      total-w,Total,Westlands
      total-h,Total,Hurlingham
      kangemi,Kangemi,Kangemi
      """,
    routes_csv: """
      route,stages
      111,kencom adams karen ngong
      111,ngong karen adams kencom
      23,kencom westlands total-w kangemi
      23,kangemi total-w westlands kencom
      46,kencom total-h
      46,total-h kencom
      """,
    nicknames_csv: "nickname,stage\nAdams,adams\n",
  )
}

pub const kencom_to_karen = """
  Kencom (CBD) to Karen, direct
    Take the 111 towards Ngong: Kencom (CBD) to Karen, 2 stops
  """

pub const karen_to_kencom = """
  Karen to Kencom (CBD), direct
    Take the 111 towards Kencom: Karen to Kencom (CBD), 2 stops
  """

// Only the 5 goes to Chief, and only the 6 to Kwa Chief.
pub fn eastern() -> Network {
  network_files.parse(
    stages_csv: """
      id,name,neighborhood
      gpo,GPO,CBD
      kwa,Kwa Chief,Kayole
      chief,Chief,Ruai
      ruai,Ruai,Ruai
      rb,Ruai Bypass,Ruai
      bk,Bypass Kamakis,Ruiru
      kam,Kamakis,Ruiru
      """,
    routes_csv: "route,stages\n5,gpo chief\n6,gpo kwa\n7,ruai rb bk kam\n",
    nicknames_csv: "nickname,stage\n",
  )
}
