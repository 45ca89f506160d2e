// The stages, and the routes and walks that join them.

pub type StageId = index of Network.stages

// `code` is what the files call the stage, and is the only part that no other stage shares.
pub data Stage { code: Text, name: Text, neighborhood: Text?, nicknames: List<Text> = [] }

// A route runs one way. Its return trip is another Route, which usually has the same name.
pub data Route { name: Text, stages: List<StageId> }

pub type WalkMinutes = Int where 1 <= it <= 60

// A walk goes both ways, and takes as long in each.
pub data Walk { from: StageId, to: StageId, minutes: WalkMinutes }

pub data Network { stages: List<Stage>, routes: List<Route>, walks: List<Walk> = [] }

// Each stage's code is one word, and no two are the same.
pub spec fn have_plain_codes(stages: [Stage]) -> Bool {
  stages.all_distinct(stage => stage.code) and every stage in stages { not stage.code.has(' ') }
}

// Returns all that a passenger might call something in the network.
pub fn Network.names(self) -> List<Text> {
  @stages.flat_map(stage => [stage.name] + stage.nicknames)
    + @stages.filter_map(stage => stage.neighborhood)
    + @routes.map(route => route.name)
}
