// The stored data. Rows are kept in memory, and each change is synced to disk before its response
// is sent.
part rules
part rules/enrollment, rules/round, rules/claims, rules/matching, rules/seats
part rules/waiting_lists, rules/places, rules/withdrawals, rules/appeals, rules/clearings

import error
import json { Json }
import server/saved_state { Tx }
import server/store
import ./fairness
import ./priority { Ground, Point, Priorities }

// The kinds of caller, with the number that the server library knows each by.
pub table Role | number: Int {
  family       | 0
  school       | 1
  officer      | 2
}

pub type Name = Text where not it.is_blank() and it.size <= 400, "must have 1 to 400 bytes"

pub type Capacity = Int where 0 <= it <= 1_000_000

// What a school publishes. Distance is measured to its `site`.
pub data Policy is Json { capacity: Capacity, site: Point, priorities: Priorities }

pub data School { name: Name, policy: Policy? = none }

// How a family or a school signs in. Its key is that family's or school's id.
pub data Account { role: Role, token_hash: Text } where role is not :officer

pub data AccountIndexes { token_hash: store.Index<Text> }

pub AccountIndexes is store.Indexes<Text, Account> {
  fn add_keys(edit self, _id: Text, account: Account) { @token_hash.add_unique(account.token_hash) }
}

// An officer's act, for the record.
pub data Stamp is Json { by: Text, at: Moment }

// `matched` says who ran the match, once it has been run. Until then, the seed is a secret.
pub data Round { deadline: Moment, lottery_seed: Text, matched: Stamp? = none }

// A deadline as it was set, for the record. `reopened` says whether the round was closed then.
pub data DeadlineSet is Json { deadline: Moment, by: Text, at: Moment, reopened: Bool }

// An officer enters a family's home, so it has been checked before it counts for distance.
pub data Family { name: Name, home: Point }

pub data Child { family: Text, name: Name }

// `name` is by family and name. It can't be unique, since older data may have copies.
pub data ChildIndexes { family: store.Index<Text>, name: store.Index<(Text, Text)> }

pub ChildIndexes is store.Indexes<Text, Child> {
  fn add_keys(edit self, _id: Text, child: Child) {
    @family.add(child.family)
    @name.add((child.family, child.name))
  }
}

// The ids of the schools that a family wants for a child, with its first choice first.
pub type Choices = List<Text> where it.size <= 30, "can have 30 schools at most"

// A child's ranking or their late choices, which are in separate tables. It's Frozen so that the
// store doesn't pack it. A position reads every applicant's ranking, and unpacking those would take
// longer than all the rest.
pub data SchoolList { schools: Frozen<Choices> }

pub data SchoolListIndexes { school: store.Index<Text> }

pub SchoolListIndexes is store.Indexes<Text, SchoolList> {
  fn add_keys(edit self, _child: Text, list: SchoolList) {
    claim every id: Text {
      @school.has(id) == ((old @school).has(id) or list.schools.has(id))
    }

    for school in list.schools { @school.add(school) }
  }
}

pub type Statement = Text where not it.is_blank() and it.size <= 8_000, "must have 1 to 8,000 bytes"

// What an officer decided a case by, for the record.
pub data Ruling is Json { by: Text, at: Moment, reason: Statement }

pub type ClaimStatus = pending | verified | rejected

// A family's claim that a child has priority at a school. It counts only once it's verified.
pub data PriorityClaim {
  child: Text,
  school: Text,
  ground: Ground,
  evidence: Statement,
  status: ClaimStatus = :pending,
  ruling: Ruling? = none,
} where (status is :pending) == (ruling is none)

pub fn PriorityClaim.stands(self) -> Bool { @status is not :rejected }

pub data ClaimIndexes {
  child: store.Index<Text>,
  school: store.Index<Text>,
  status: store.Index<Text>,
}

pub ClaimIndexes is store.Indexes<Text, PriorityClaim> {
  fn add_keys(edit self, _id: Text, row: PriorityClaim) {
    @child.add(row.child)
    @school.add(row.school)
    @status.add(row.status.name)
  }
}

// How a child came by their place.
pub type Means = by_match | by_appeal | by_waiting_list

pub data Place is Json { school: Text, means: Means }

pub data PlaceIndexes { school: store.Index<Text> }

pub PlaceIndexes is store.Indexes<Text, Place> {
  fn add_keys(edit self, _child: Text, place: Place) { @school.add(place.school) }
}

// An appeal lapses if its child moves to that school, or to one that the family likes no less.
pub type AppealStatus = open | upheld | dismissed | withdrawn | lapsed

pub data Appeal {
  child: Text,
  school: Text,
  grounds: Statement,
  leave_waiting_lists: Bool = false,
  status: AppealStatus = :open,
  ruling: Ruling? = none,
} where (status is :upheld | :dismissed) == (ruling is not none)

pub data AppealIndexes { child: store.Index<Text>, status: store.Index<Text> }

pub AppealIndexes is store.Indexes<Text, Appeal> {
  fn add_keys(edit self, _id: Text, appeal: Appeal) {
    @child.add(appeal.child)
    @status.add(appeal.status.name)
  }
}

// A clearing, for the record. `moved` counts children.
pub data Clearing { by: Text, at: Moment, moved: Int }

// A child's school before a clearing, and after it.
pub data Move { from: Text?, to: Text }

pub type State {
  pub round: Round? = none,

  // By id, and so oldest first.
  pub deadlines: store.Table<Text, DeadlineSet> = store.Table(),
  pub accounts: store.Table<Text, Account, store.InMemory, AccountIndexes> = store.Table(),
  pub schools: store.Table<Text, School> = store.Table(),
  pub families: store.Table<Text, Family> = store.Table(),
  pub children: store.Table<Text, Child, store.InMemory, ChildIndexes> = store.Table(),

  // By child. It's apart from `children` so that what a school is shown needn't touch it.
  pub rankings: store.Table<Text, SchoolList, store.InMemory, SchoolListIndexes> = store.Table(),
  pub claims: store.Table<Text, PriorityClaim, store.InMemory, ClaimIndexes> = store.Table(),

  // By child: the schools that their family has added since the match.
  pub late_choices: store.Table<Text, SchoolList, store.InMemory, SchoolListIndexes> =
    store.Table(),

  // By child: the school that the match gave them, and the place that they have now.
  pub results: store.Table<Text, Text> = store.Table(),
  pub places: store.Table<Text, Place, store.InMemory, PlaceIndexes> = store.Table(),

  // By school and id. Each row is one seat beyond the school's published capacity.
  pub extra_seats: store.Table<(Text, Text), Ruling> = store.Table(),
  pub appeals: store.Table<Text, Appeal, store.InMemory, AppealIndexes> = store.Table(),

  // By child and school: the waiting lists that a child has come off. A move up needs no rows here,
  // since nobody waits for a school that they like no better than the one that they have.
  pub done_waiting: store.Table<(Text, Text), ()> = store.Table(),

  // The children who were withdrawn, until that's undone or they make a late choice.
  pub withdrawn: store.Table<Text, ()> = store.Table(),

  // By child: the place that they last gave up. It stays here when they get a place again.
  pub given_up: store.Table<Text, Place> = store.Table(),

  // By id, and so oldest first. The moves are by clearing and child.
  pub clearings: store.Table<Text, Clearing> = store.Table(),
  pub clearing_moves: store.Table<(Text, Text), Move> = store.Table(),
}

pub State is store.Tables

pub fn State.is_matched(self) -> Bool { @round is some(round) and round.matched is not none }

// Whether it's too late to change a ranking or a policy. After the match that's so even if the
// clock is set back.
pub fn State.is_closed(self, now: Moment) -> Bool {
  claim if @round is some(round) {
    result == (round.matched is not none or not (now < round.deadline))
  } else {
    not result
  }

  @is_matched() or (@round is some(round) and now >= round.deadline)
}

// How many children have this one's family and name.
pub fn State.times_enrolled(self, child: Child) -> Int {
  @children.count_by(it => it.name, (child.family, child.name))
}

pub fn State.has_pending_claims(self) -> Bool {
  claim result == any (_, row) in @claims.entries() { row.status is :pending }

  @claims.count_by(it => it.status, ClaimStatus.pending.name) > 0
}

// Whether a claim with another id, for the same child, school and ground, is pending or verified.
pub fn State.has_standing_copy(self, id: Str, row: PriorityClaim) -> Bool {
  claim result == any other_id: Text {
    other_id != id
      and @claims.row(other_id) is some(other)
      and (other.child, other.school, other.ground) == (row.child, row.school, row.ground)
      and other.status is :pending | :verified
  }

  @claims.all_with_key(it => it.child, row.child).to_list().any(((other_id, other)) => {
    other_id != id and other.school == row.school and other.ground == row.ground and other.stands()
  })
}

pub fn State.ranking_of(self, child: Str) -> List<Text> { @rankings.get(child)?.schools else [] }

pub fn State.late_choices_of(self, child: Str) -> List<Text> {
  @late_choices.get(child)?.schools else []
}

pub fn State.is_ranked(self, child: Str, school: Str) -> Bool {
  @rankings.get(child) is some(ranking) and ranking.schools.has(school)
}

// Whether any of a family's children has a school in their ranking.
pub fn State.has_applied(self, family: Str) -> Bool {
  claim result == fairness.has_applied(self, family)

  children = @children.all_with_key(it => it.family, family).keys()
  children.any(child => not @ranking_of(child).is_empty())
}

// Every school that a child's family has chosen, with the best first.
pub fn State.choices_of(self, child: Str) -> List<Text> {
  claim result == fairness.choices(self, child)

  @ranking_of(child) + @late_choices_of(child)
}

// The schools that a child's family chose above this one. That's all of them if they didn't choose
// it, or if it's none.
pub fn State.choices_above(self, child: Str, school: Str?) -> List<Text> {
  choices = @choices_of(child)
  copy choices[..choices.find_where(id => school == some(id)) else choices.size]
}

// A child waits for each school that turned them away in the match, and for each late choice, until
// they come off its list or have a place that's as good.
pub fn State.is_waiting(self, child: Str, school: Str) -> Bool {
  claim result == fairness.is_waiting(self, child, school)

  if not @is_matched() { return false }
  ranking = @rankings.get(child)
  wants_it = if ranking is some(ranked) and ranked.schools.find(school) is some(at) {
    @wants_ranked_school(child, as_good: ranked.schools[..=at])
  } else {
    @wants_late_choice(child, school, ranking)
  }

  wants_it and not @done_waiting.has((child, school))
}

// `as_good` is the child's ranking, down to that school. They want it unless their place or their
// result is one of those.
fn State.wants_ranked_school(self, child: Str, as_good: [Text]) -> Bool {
  (is_served, is_result) = @places.read(
    child,
    place => (as_good.has(place.school), place.means is :by_match),
  ) else (false, false)

  // Most places are the match's result, and a position is slower if it looks up both.
  not is_served and (is_result or @results.read(child, got => as_good.has(got)) != some(true))
}

// For a school that isn't in the child's ranking. They want it if they chose it late, unless their
// place is at a school that they ranked, or at a late choice that's no lower.
fn State.wants_late_choice(self, child: Str, school: Str, ranking: SchoolList?) -> Bool {
  late = @late_choices.get(child) else return false
  at = late.schools.find(school) else return false
  place = @places.get(child) else return true
  has_ranked_place = ranking is some(ranked) and ranked.schools.has(place.school)
  not has_ranked_place and not late.schools[..=at].has(place.school)
}

// The schools that a child is waiting for, with the best first.
pub fn State.waits_of(self, child: Str) -> List<Text> {
  claim fairness.are_waits_of(self, child, result)

  var waits = List<Text>()
  choices = @choices_of(child)
  for at, school in choices {
    invariant every each: Text {
      waits.has(each) == (choices[..at].has(each) and fairness.is_waiting(self, child, each))
    }

    invariant fairness.are_best_first(self, child, waits)

    if @is_waiting(child, school) { waits.push(school) }
  }

  waits
}

// Whether a child has won an appeal that said to leave the waiting lists.
pub fn State.has_left_waiting_lists(self, child: Str) -> Bool {
  claim result == fairness.has_left_waiting_lists(self, child)

  @appeals
    .all_with_key(it => it.child, child)
    .to_list()
    .any(((_, appeal)) => { appeal.status is :upheld and appeal.leave_waiting_lists })
}

pub fn State.placed_at(self, school: Str) -> Int {
  claim result == min(@places.rows_with(it => it.school, school).size(), 1 << 50)

  // The rows that it counts are just the children who have a place there.
  claim every child: Text {
    @places.rows_with(it => it.school, school).has(child)
      == (fairness.school_of(self, child) == some(school))
  }

  @places.count_by(it => it.school, school)
}

// A school that has published nothing has no seats.
pub fn State.capacity_of(self, school: Str) -> Capacity {
  claim result == fairness.capacity(self, school)

  if @schools.get(school) is some(found) and found.policy is some(policy) {
    policy.capacity
  } else {
    0
  }
}

// Extra seats are for appeals, so they don't count here.
pub fn State.vacancies_at(self, school: Str) -> Int {
  max(@capacity_of(school) - @placed_at(school), 0)
}

pub fn State.seats_at(self, school: Str) -> Int {
  claim result == fairness.capacity(self, school) + @extra_seats.count_in(:under(school))

  @capacity_of(school) + @extra_seats.count_under(school)
}

pub const database = saved_state.Database<State>.new()
