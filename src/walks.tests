// The cases from the ticket that added walks, and others like them.
import ./desk { Desk }
import ./network { Network }
import ./network_files

// Marks each refusal, so that a test sees which replies would set the exit code.
fn replies(network: Network, messages: [Str]) -> Text {
  var desk = Desk(network), lines = List<Text>()
  for message in messages {
    reply = desk.reply(message)
    if reply.is_refusal { lines.push("REFUSED") }
    lines.extend(reply.lines)
  }

  lines.join("\n")
}

const town_walks = """
  from,to,minutes
  kencom,railways,8
  odeon,kencom,5
  gpo,kencom,7
  westlands,arboretum,15
  """

fn town(walks_csv: Str? = town_walks) -> Network {
  network_files.parse(
    stages_csv: """
      id,name,neighborhood
      kencom,Kencom,CBD
      railways,Railways,CBD
      odeon,Odeon,CBD
      gpo,GPO,CBD
      community,Community,Upper Hill
      karen,Karen,Karen
      rongai,Rongai,Rongai
      westlands,Westlands,Westlands
      kangemi,Kangemi,Kangemi
      arboretum,Arboretum,Kileleshwa
      ruai,Ruai,Ruai
      """,
    routes_csv: """
      route,stages
      7C,kencom gpo community
      7C,community kencom
      111,railways community karen
      111,karen community railways
      125,railways rongai
      125,rongai railways
      23,odeon westlands kangemi
      23,kangemi westlands odeon
      """,
    nicknames_csv: "nickname,stage\nTown,kencom\nTown,railways\nTown,odeon\n",
    walks_csv: walks_csv,
  )
}

const rongai_with_a_walk = """
  Kencom (CBD) to Rongai, direct, 8 min walk
    Walk from Kencom (CBD) to Railways (CBD), 8 min
    Take the 125 towards Rongai: Railways (CBD) to Rongai, 1 stop
  """

test "walks may come before, between or after matatus, or alone" {
  expect replies(town(), ["kencom to rongai"]) == rongai_with_a_walk
  expect replies(town(), ["rongai to kangemi", "karen to kencom", "kencom to gpo on 7c"]) == """
    Rongai to Kangemi, 1 change, 13 min walk
      Take the 125 towards Railways: Rongai to Railways (CBD), 1 stop
      Walk from Railways (CBD) to Kencom (CBD), 8 min
      Walk from Kencom (CBD) to Odeon (CBD), 5 min
      Take the 23 towards Kangemi: Odeon (CBD) to Kangemi, 2 stops
    Karen to Kencom (CBD), direct, 8 min walk
      Take the 111 towards Railways: Karen to Railways (CBD), 2 stops
      Walk from Railways (CBD) to Kencom (CBD), 8 min
    Kencom (CBD) to GPO (CBD), 7 min walk
      Walk from Kencom (CBD) to GPO (CBD), 7 min
    """
}

test "a walk isn't taken just to save stops" {
  expect replies(town(), ["kencom to community"]) == """
    Kencom (CBD) to Community (Upper Hill), direct
      Take the 7C towards Community: Kencom (CBD) to Community (Upper Hill), 2 stops
    """
}

test "a ride's walks add up to at most 20 minutes" {
  expect replies(town(), ["railways to arboretum"]) == """
    Railways (CBD) to Arboretum (Kileleshwa), 2 changes, 20 min walk
      Take the 111 towards Karen: Railways (CBD) to Community (Upper Hill), 1 stop
      Take the 7C towards Kencom: Community (Upper Hill) to Kencom (CBD), 1 stop
      Walk from Kencom (CBD) to Odeon (CBD), 5 min
      Take the 23 towards Kangemi: Odeon (CBD) to Westlands, 1 stop
      Walk from Westlands to Arboretum (Kileleshwa), 15 min
    """

  expect replies(town("from,to,minutes\nkencom,gpo,21\n"), ["kencom to gpo"])
    .starts_with("Kencom (CBD) to GPO (CBD), direct\n")
}

test "the fewest minutes come first, then mentioned routes, then stops, and then walks" {
  network = network_files.parse(
    stages_csv: """
      id,name,neighborhood
      ngara,Ngara,
      guru,Guru Nanak,
      pangani,Pangani,
      fig,Fig Tree,
      park,Park Road,
      muthaiga,Muthaiga,
      roysambu,Roysambu,
      """,
    routes_csv: "route,stages\n45,pangani muthaiga roysambu\n25,park roysambu\n44,fig roysambu\n",
    nicknames_csv: "nickname,stage\n",
    walks_csv: """
      from,to,minutes
      ngara,guru,2
      guru,fig,4
      ngara,pangani,6
      ngara,park,7
      fig,ngara,6
      """,
  )

  expect replies(network, [each("ngara to roysambu", "ngara to roysambu on 25")]) == """
    Ngara to Roysambu, direct, 6 min walk
      Walk from Ngara to Fig Tree, 6 min
      Take the 44 towards Roysambu: Fig Tree to Roysambu, 1 stop
    """

  expect replies(network, ["ngara to roysambu on 45"]) == """
    Ngara to Roysambu, direct, 6 min walk
      Walk from Ngara to Pangani, 6 min
      Take the 45 towards Roysambu: Pangani to Roysambu, 2 stops
    """
}

test "choices are listed by matatus and then by minutes, and name each walk" {
  expect replies(town(), ["town to rongai"]) == """
    Which stage did you mean to start from?
      1. Railways (CBD), by 125
      2. Kencom (CBD), by 8 min walk then 125
      3. Odeon (CBD), by 5 min walk then 8 min walk then 125
    """
}
