// The van's route, which is a loop that it drives in one direction.
import bytes { Bytes }
import ./ids { Branch }

pub type BadRoute = empty | repeated_branch

pub type Route { pub readonly branches: List<Branch> }
  claim @branches.size > 0
  // Each branch is listed once.
  // allow(slow-guard): only loading a snapshot runs this, and a city has a few hundred at most.
  claim every i in 0..@branches.size {
    every j in 0..i { @branches[j] != @branches[i] }
  }

pub Route is Bytes

pub fn Route.new(branches: [Branch]) -> Route fails BadRoute {
  claim succeeds == (branches.size > 0 and branches.all_distinct(branch => branch))
  claim if succeeds { result.branches == branches }

  if branches.is_empty() { fail :empty }
  if Set.of(branches).size < branches.size { fail :repeated_branch }
  Route { branches }
}

pub fn Route.has(self, branch: Branch) -> Bool {
  // The claims about refusals read the route through this.
  claim result == any stop in @branches { stop == branch }

  @branches.has(branch)
}

// Returns how many stops a copy rides on the van to get from one branch to another.
pub fn Route.stops(self, from: Branch, to: Branch) -> Int {
  proved require @has(from) and @has(to)

  (@position(to) - @position(from)).floor_mod(@branches.size)
}

fn Route.position(self, branch: Branch) -> Int {
  proved require @has(branch)

  @branches.find(branch) else panic("a branch is checked against the route when it's reported")
}
