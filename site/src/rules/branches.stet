// Carrying an olive branch between two who aren't speaking. visit.stet says when one is given.
part of station

const warmth_after_a_branch = 2

// A few words for a colleague. It has nothing of any secret.
pub data Branch { from: Crew, to: Crew } where from != to

pub fn Branch.is_between(self, one: Person, other: Person) -> Bool {
  (@from == one and @to == other) or (@from == other and @to == one)
}

// Holding a branch changes nothing else.
pub fn Station.take_branch(edit self, branch: Branch) {
  claim identical(self, Station { ..old self, branches: @branches })
  claim @branches == old @branches + [branch]

  @branches.push(branch)
}

fn Station.deliver(edit self, branch: Branch) {
  claim every a: Person {
    every b: Person {
      @ties.between(a, b) == if branch.is_between(a, b) { 2 } else { (old @ties).between(a, b) }
    }
  }

  @branches.retain(held => held != branch)
  warmth = @ties.between(branch.from, branch.to)
  @ties.shift(branch.from, branch.to, warmth_after_a_branch - i8(warmth))
}

fn Station.drop_needless_branches(edit self) {
  claim every branch: Branch {
    @branches.has(branch)
      == ((old @branches).has(branch) and @ties.standing(branch.from, branch.to) == :broken)
  }

  @branches = @branches.filter(branch => @ties.standing(branch.from, branch.to) == :broken)
}
