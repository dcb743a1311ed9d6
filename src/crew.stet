// The crew, as the log has told of it. It's saved with the log, so the two are always in step.
import server/store
import ./name { Name }

pub table Job | title: Str {
  hunt        | "hunter"
  build       | "builder"
}

// One stay aboard. The ticket is random, so whoever comes back under the same name starts afresh.
pub data Boarding { name: Name, ticket: Int }

// Their seconds are counted from when they boarded, or from when saves last resumed in danger.
pub data Member { boarding: Boarding, job: Job = :hunt, seconds_able_to_act: Int = 0 }
pub Member is store.Row { seconds_able_to_act as "seconds_aboard" }

// Who's at work in one second.
pub data Hands { hunters: Size, builders: List<Name> = [] }

pub type Crew { pub readonly members: List<Member> = [] }

pub Crew is store.Row

pub fn Crew.new() -> Crew { Crew {} }

pub fn Crew.member(self, boarding: Boarding) -> Member? {
  @members.first_where(member => member.boarding == boarding)
}

// The crew of just these players. Those who were in it carry on as they were.
pub fn Crew.mustered(self, aboard: [Boarding]) -> Crew {
  claim result.members.size == aboard.size and every index, boarding in aboard {
    spec member = result.members[index]
    member.boarding == boarding
      and if @members.any(other => other.boarding == boarding) {
        @members.has(member)
      } else {
        member.job is :hunt and member.seconds_able_to_act == 0
      }
  }

  Crew { members: aboard.map(boarding => @member(boarding) else Member { boarding }) }
}

// Each of the crew has been able to act for one second more.
pub spec fn has_counted_second(before: Crew, after: Crew) -> Bool {
  after.members.size == before.members.size and every index, was in before.members {
    spec now = after.members[index]
    now.boarding == was.boarding
      and now.job == was.job
      and now.seconds_able_to_act == was.seconds_able_to_act + 1
  }
}

pub fn Crew.count_second(edit self) {
  claim has_counted_second(old self, self)

  for edit member in @members { member.seconds_able_to_act += 1 }
}

pub fn Crew.restart_counts(edit self) {
  claim @members.size == old @members.size and every index, member in old @members {
    @members[index] == Member { ..member, seconds_able_to_act: 0 }
  }

  for edit member in @members { member.seconds_able_to_act = 0 }
}

pub fn Crew.set_job(edit self, name: Name, job: Job) {
  require @members.any(member => member.boarding.name == name)

  // Only this player's job changes.
  claim @members.size == old @members.size and every index, member in old @members {
    @members[index] == if member.boarding.name == name { Member { ..member, job } } else { member }
  }

  for edit member in @members {
    if member.boarding.name == name { member.job = job }
  }
}

pub fn Crew.hands(self) -> Hands {
  // The builders are just those aboard whose job is to build, and everyone has one job.
  claim every name: Name {
    result.builders.has(name)
      == @members.any(member => member.boarding.name == name and member.job is :build)
  }

  claim result.hunters + result.builders.size == @members.size

  Hands {
    hunters: @members.count(member => member.job is :hunt),
    builders: @members.filter(member => member.job is :build).map(member => member.boarding.name),
  }
}
