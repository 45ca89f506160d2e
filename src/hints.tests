// What the routes and neighborhoods in a request change.
import ./helpers { replies, sample, sample_with }
import ./network_files

test "a route that's mentioned is taken, unless it adds a change" {
  expect replies(sample(), ["kencom to ungwaro"]).contains("Take the 46 ")
  expect replies(sample(), ["kencom to ungwaro by 2"]).contains("Take the 2 ")
  expect replies(sample(), ["ungwaro to kencom by 2"]).contains("Take the 2 ")
  expect replies(sample(), ["kencom to ungwaro by 7c"]) == replies(sample(), ["kencom to ungwaro"])
}

test "a route that's named for a stage doesn't hide the stage" {
  network = network_files.parse(
    stages_csv: "id,name,neighborhood\np,Pipeline,\nk,Kencom,\n",
    routes_csv: "route,stages\n33,p k\n33 Pipeline,k p\n",
    nicknames_csv: "nickname,stage\n",
  )

  expect replies(network, ["take the 33, Pipeline to Kencom"])
    == "Pipeline to Kencom, direct\n  Take the 33 towards Kencom: Pipeline to Kencom, 1 stop"
}

test "a route doesn't hide a neighborhood or a misspelled stage in its name" {
  network = network_files.parse(
    stages_csv: """
      id,name,neighborhood
      k,Kencom,CBD
      tp,Total,Pipeline
      te,Total,Embakasi
      fe,Fedha,Embakasi
      """,
    routes_csv: "route,stages\n33,tp fe k\n33 Pipeline,te fe\n33 Fedah,te fe\n",
    nicknames_csv: "nickname,stage\n",
  )

  expect replies(network, ["33 pipeline total to kencom"]) == """
    Total (Pipeline) to Kencom (CBD), direct
      Take the 33 towards Kencom: Total (Pipeline) to Kencom (CBD), 2 stops
    """

  expect replies(network, ["33 fedah to kencom"]) == """
    Fedha (Embakasi) to Kencom (CBD), direct
      Take the 33 towards Kencom: Fedha (Embakasi) to Kencom (CBD), 1 stop
    """
}

test "a route doesn't swap a stage that's named with its neighborhood for a namesake" {
  network = sample_with(stages: "total-kas,Total,Kasarani\n", walks: "total-kas,roysambu,25\n")
  requests = ["Total (Kasarani) to Kangemi by 23", "Kangemi to Total (Kasarani) by 23 then 45"]
  expect replies(network, requests) == """
    REFUSED
    Total (Kasarani) to Kangemi needs 25 min of walking. To allow that, ask with "walk 25 min".
    REFUSED
    Kangemi to Total (Kasarani) needs 25 min of walking. To allow that, ask with "walk 25 min".
    """

  requests_in_full = ["total hurlingham to kangemi by 23", "kenyatta ngumo to karen by 111"]
  expect replies(sample_with(), requests_in_full) == """
    Total (Hurlingham) to Kangemi, 1 change, 5 min walk
      Take the 46 towards Kencom: Total (Hurlingham) to Kencom (CBD), 2 stops
      Walk from Kencom (CBD) to Odeon (CBD), 5 min
      Take the 23 towards Kangemi: Odeon (CBD) to Kangemi, 4 stops
    Kenyatta Market (Ngumo) to Karen, 1 change
      Take the 7C towards Kencom: Kenyatta Market (Ngumo) to Kenyatta Hospital (Upper Hill), 1 stop
      Take the 111 towards Ngong: Kenyatta Hospital (Upper Hill) to Karen, 3 stops
    """
}

test "a route never beats the neighborhood that's named, though it may tie with it" {
  network = sample_with(
    stages: "shell-u,Shell,Umoja\nshell-u2,Shell,Umoja 2\n",
    routes: "35,shell-u kencom\n60,shell-u2 shell-u\n",
  )

  requests = ["Shell (Umoja 2) to Kencom by 35", "Total (Westlands) Museum Hill by 46"]
  expect replies(network, requests) == """
    Shell (Umoja 2) to Kencom (CBD), 1 change
      Take the 60 towards Shell: Shell (Umoja 2) to Shell (Umoja), 1 stop
      Take the 35 towards Kencom: Shell (Umoja) to Kencom (CBD), 1 stop
    Which stage did you mean to start from?
      1. Total (Westlands), by 23
      2. Total (Hurlingham), by 46 then 48
    """
}

test "a route still chooses among namesakes that fit the neighborhoods equally well" {
  expect replies(sample_with(), ["town cbd to karen by 111", "total to kangemi by 23"]) == """
    Railways (CBD) to Karen, direct
      Take the 111 towards Ngong: Railways (CBD) to Karen, 5 stops
    Total (Westlands) to Kangemi, direct
      Take the 23 towards Kangemi: Total (Westlands) to Kangemi, 1 stop
    """
}
