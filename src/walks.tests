// Rides with walks, and limits on walking.
import ./desk { Desk }
import ./helpers { no_question, not_two_stages, refused, replies, still_asking }
import ./network { Network }
import ./network_files

const downtown_walks = """
  from,to,minutes
  kencom,railways,8
  odeon,kencom,5
  gpo,kencom,7
  westlands,arboretum,15
  """

fn downtown(walks_csv: Str? = downtown_walks) -> Network {
  network_files.parse(
    stages_csv: """
      id,name,neighborhood
      kencom,Kencom,CBD
      railways,Railways,CBD
      odeon,Odeon,CBD
      gpo,GPO,CBD
      community,Community,Upper Hill
      karen,Karen,Karen
      rongai,Rongai,Rongai
      westlands,Westlands,Westlands
      kangemi,Kangemi,Kangemi
      arboretum,Arboretum,Kileleshwa
      ruai,Ruai,Ruai
      """,
    routes_csv: """
      route,stages
      7C,kencom gpo community
      7C,community kencom
      111,railways community karen
      111,karen community railways
      125,railways rongai
      125,rongai railways
      23,odeon westlands kangemi
      23,kangemi westlands odeon
      """,
    nicknames_csv: "nickname,stage\nTown,kencom\nTown,railways\nTown,odeon\n",
    walks_csv: walks_csv,
  )
}

const rongai_with_a_walk = """
  Kencom (CBD) to Rongai, direct, 8 min walk
    Walk from Kencom (CBD) to Railways (CBD), 8 min
    Take the 125 towards Rongai: Railways (CBD) to Rongai, 1 stop
  """

test "walks may come before, between or after matatus, or alone" {
  expect replies(downtown(), ["kencom to rongai"]) == rongai_with_a_walk
  expect replies(downtown(), ["rongai to kangemi", "karen to kencom", "kencom to gpo on 7c"]) == """
    Rongai to Kangemi, 1 change, 13 min walk
      Take the 125 towards Railways: Rongai to Railways (CBD), 1 stop
      Walk from Railways (CBD) to Kencom (CBD), 8 min
      Walk from Kencom (CBD) to Odeon (CBD), 5 min
      Take the 23 towards Kangemi: Odeon (CBD) to Kangemi, 2 stops
    Karen to Kencom (CBD), direct, 8 min walk
      Take the 111 towards Railways: Karen to Railways (CBD), 2 stops
      Walk from Railways (CBD) to Kencom (CBD), 8 min
    Kencom (CBD) to GPO (CBD), 7 min walk
      Walk from Kencom (CBD) to GPO (CBD), 7 min
    """
}

test "a walk isn't taken just to save stops" {
  expect replies(downtown(), ["kencom to community"]) == """
    Kencom (CBD) to Community (Upper Hill), direct
      Take the 7C towards Community: Kencom (CBD) to Community (Upper Hill), 2 stops
    """
}

test "a ride's walks add up to at most 20 minutes" {
  expect replies(downtown(), ["railways to arboretum"]) == """
    Railways (CBD) to Arboretum (Kileleshwa), 2 changes, 20 min walk
      Take the 111 towards Karen: Railways (CBD) to Community (Upper Hill), 1 stop
      Take the 7C towards Kencom: Community (Upper Hill) to Kencom (CBD), 1 stop
      Walk from Kencom (CBD) to Odeon (CBD), 5 min
      Take the 23 towards Kangemi: Odeon (CBD) to Westlands, 1 stop
      Walk from Westlands to Arboretum (Kileleshwa), 15 min
    """

  expect replies(downtown("from,to,minutes\nkencom,gpo,21\n"), ["kencom to gpo"])
    .starts_with("Kencom (CBD) to GPO (CBD), direct\n")
}

test "the fewest minutes come first, then mentioned routes, then stops, and then walks" {
  network = network_files.parse(
    stages_csv: """
      id,name,neighborhood
      ngara,Ngara,
      guru,Guru Nanak,
      pangani,Pangani,
      fig,Fig Tree,
      park,Park Road,
      muthaiga,Muthaiga,
      roysambu,Roysambu,
      """,
    routes_csv: "route,stages\n45,pangani muthaiga roysambu\n25,park roysambu\n44,fig roysambu\n",
    nicknames_csv: "nickname,stage\n",
    walks_csv: """
      from,to,minutes
      ngara,guru,2
      guru,fig,4
      ngara,pangani,6
      ngara,park,7
      fig,ngara,6
      """,
  )

  expect replies(network, [each("ngara to roysambu", "ngara to roysambu on 25")]) == """
    Ngara to Roysambu, direct, 6 min walk
      Walk from Ngara to Fig Tree, 6 min
      Take the 44 towards Roysambu: Fig Tree to Roysambu, 1 stop
    """

  expect replies(network, ["ngara to roysambu on 45"]) == """
    Ngara to Roysambu, direct, 6 min walk
      Walk from Ngara to Pangani, 6 min
      Take the 45 towards Roysambu: Pangani to Roysambu, 2 stops
    """
}

test "of two ways that take as many minutes, the one with fewer walks wins" {
  network = network_files.parse(
    stages_csv: """
      id,name,neighborhood
      ngara,Ngara,
      guru,Guru Nanak,
      fig,Fig Tree,
      park,Park Road,
      pangani,Pangani,
      roysambu,Roysambu,
      """,
    routes_csv: "route,stages\n45,pangani roysambu\n",
    nicknames_csv: "nickname,stage\n",
    walks_csv: """
      from,to,minutes
      ngara,guru,1
      guru,fig,1
      fig,pangani,8
      ngara,park,5
      park,pangani,5
      """,
  )

  expect replies(network, ["ngara to roysambu", "pangani to ngara"]) == """
    Ngara to Roysambu, direct, 10 min walk
      Walk from Ngara to Park Road, 5 min
      Walk from Park Road to Pangani, 5 min
      Take the 45 towards Roysambu: Pangani to Roysambu, 1 stop
    Pangani to Ngara, 10 min walk
      Walk from Pangani to Park Road, 5 min
      Walk from Park Road to Ngara, 5 min
    """
}

test "choices are listed by matatus and then by minutes, and name each walk" {
  expect replies(downtown(), ["town to rongai"]) == """
    Which stage did you mean to start from?
      1. Railways (CBD), by 125
      2. Kencom (CBD), by 8 min walk then 125
      3. Odeon (CBD), by 5 min walk then 8 min walk then 125
    """
}

const rongai_without_walking = """
  Kencom (CBD) to Rongai, 2 changes
    Take the 7C towards Community: Kencom (CBD) to Community (Upper Hill), 2 stops
    Take the 111 towards Railways: Community (Upper Hill) to Railways (CBD), 1 stop
    Take the 125 towards Rongai: Railways (CBD) to Rongai, 1 stop
  """

test "the lowest limit in a request counts, and holds for that request alone" {
  var desk = Desk(downtown())
  for (message, expected) in [
    ("kencom to rongai, no walking", rongai_without_walking),
    ("Walk 8min from kencom to rongai", rongai_with_a_walk),
    ("kencom walk 7 minutes to rongai walk 30 mins", rongai_without_walking),
    ("kencom to rongai", rongai_with_a_walk),
  ] {
    expect desk.reply(message).lines.join("\n") == expected
  }

  expect replies(downtown(), ["kencom hadi gpo bila kutembea"]) == """
    Kencom (CBD) to GPO (CBD), direct
      Take the 7C towards Community: Kencom (CBD) to GPO (CBD), 1 stop
    """
}

test "a limit may be above the usual one" {
  limit = each("28", "99999999999999999999")
  expect replies(downtown(), ["railways to arboretum walk {limit} min"]) == """
    Railways (CBD) to Arboretum (Kileleshwa), direct, 28 min walk
      Walk from Railways (CBD) to Kencom (CBD), 8 min
      Walk from Kencom (CBD) to Odeon (CBD), 5 min
      Take the 23 towards Kangemi: Odeon (CBD) to Westlands, 1 stop
      Walk from Westlands to Arboretum (Kileleshwa), 15 min
    """
}

test "a limit changes nothing if no walks are listed" {
  expect replies(downtown(none), ["kencom to rongai walk 60 min"]) == rongai_without_walking
  expect replies(downtown(none), ["kencom to odeon no walking"])
    == "REFUSED\nNo listed routes go from Kencom (CBD) to Odeon (CBD)."
}

test "a limit is refused by itself, or with the number of a choice that walks too far" {
  (message, reason) = each(
    ("no walking", not_two_stages),
    ("walk 1 min", not_two_stages),
    ("3 no walking", `I don't know "3".`),
  )

  expect replies(downtown(), ["town to rongai", message, "2"])
    .ends_with("\n{still_asking(reason, 3)}\n{rongai_with_a_walk}")
}

test "a limit rules out readings, and holds for the choices" {
  expect replies(downtown(), ["town to kangemi no walking", "town to gpo walk 7 min", "3"]) == """
    Odeon (CBD) to Kangemi, direct
      Take the 23 towards Kangemi: Odeon (CBD) to Kangemi, 2 stops
    Which stage did you mean to start from?
      1. Kencom (CBD), by 7 min walk
      2. Odeon (CBD), by 5 min walk then 7C
      3. Railways (CBD), by 111 then 7C then 7 min walk
    Railways (CBD) to GPO (CBD), 1 change, 7 min walk
      Take the 111 towards Karen: Railways (CBD) to Community (Upper Hill), 1 stop
      Take the 7C towards Kencom: Community (Upper Hill) to Kencom (CBD), 1 stop
      Walk from Kencom (CBD) to GPO (CBD), 7 min
    """
}

fn kilimani() -> Network {
  network_files.parse(
    stages_csv: """
      id,name,neighborhood
      total-h,Total,Hurlingham
      total-w,Total,Westlands
      westlands,Westlands,Westlands
      yaya,Yaya,Kilimani
      kaw,Kawangware,
      kaw46,Kawangware 46,
      """,
    routes_csv: "route,stages\n46,total-h yaya kaw kaw46\n23,total-w westlands yaya\n",
    nicknames_csv: "nickname,stage\nSafari Walk,yaya\n",
    walks_csv: "from,to,minutes\nkaw,kaw46,10\n",
  )
}

test "a limit's words mean nothing else, and divide the words on either side" {
  request = each("yaya to kawangware walk 46 min", "yaya to kawangware no walking 46")
  expect replies(kilimani(), [request]) == """
    Yaya (Kilimani) to Kawangware, direct
      Take the 46 towards Kawangware 46: Yaya (Kilimani) to Kawangware, 1 stop
    """

  expect replies(kilimani(), ["total to yaya walk 23 min"]) == """
    Which stage did you mean to start from?
      1. Total (Hurlingham), by 46
      2. Total (Westlands), by 23
    """

  label = each("Total (Westlands) walk 2 min", "total walk 2 min westlands")
  expect replies(kilimani(), [label]) == refused(not_two_stages)
}

test "unknown words are reported without the limits among them" {
  (request, unknown) = each(
    ("yaya to kawangware no walkin", `"walkin"`),
    ("yaya to kawangware walk 46", `"walk"`),
    ("thika no walking ruiru", `"thika" or "ruiru"`),
    ("westlands to safari walk 5 min", `"safari"`),
  )

  expect replies(kilimani(), [request]) == "REFUSED\nI don't know {unknown}."
}

test "outside a limit, its words may be part of a name" {
  expect replies(kilimani(), ["westlands to safari walk walk 5 min"])
    == replies(kilimani(), ["westlands to yaya"])
}

test "a trip that's too far is told the least walking that any ride takes" {
  expect replies(downtown(), ["railways to arboretum walk 19 min", "kencom to ruai"]) == """
    REFUSED
    Railways (CBD) to Arboretum (Kileleshwa) needs 20 min of walking. To allow that, ask with "walk 20 min".
    REFUSED
    No listed routes go from Kencom (CBD) to Ruai.
    """
}

test "a trip that's too far closes the question" {
  expect replies(downtown(), ["town to rongai", "kencom to odeon no walking", "1"]).lines()[4..]
    == [
      "REFUSED",
      `Kencom (CBD) to Odeon (CBD) needs 5 min of walking. To allow that, ask with "walk 5 min".`,
      "REFUSED",
      no_question,
    ]
}

test "each best reading gets its own sentence" {
  network = network_files.parse(
    stages_csv: "id,name,neighborhood\nr,Shell,Ruaka\nk,Shell,Karen\nn,Shell,Ngara\n",
    routes_csv: "route,stages\n",
    nicknames_csv: "nickname,stage\n",
    walks_csv: "from,to,minutes\nk,r,25\n",
  )

  expect replies(network, ["shell ruaka to shell"])
    == "REFUSED\n"
      + "You're already at Shell (Ruaka). "
      + "Shell (Ruaka) to Shell (Karen) needs 25 min of walking. "
      + `To allow that, ask with "walk 25 min". `
      + "No listed routes go from Shell (Ruaka) to Shell (Ngara)."
}
