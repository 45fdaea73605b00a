// The six months as a game: whose turn it is in the chair, and the moves that the barber can make.
import json { Json }
import ./people { Crew }
import ./station { Amends, Branch, Event, EventId, Station, TroubleId }
import ./story { Story, last_week }
import ./ties { Shift, Ties }
import ./trouble { Reaction, Trouble }
import ./version { Detail, Version }
import ./visit { Account, Visit, listen }

const weeks_between_cuts = 3

pub type Move =
  | seat(Crew)
  | finish_cut
  | tell(TroubleId, Version)
  | answer
  | shrug
  | keep_quiet
  | next_week
  | own_up(EventId)
  | deliver(from: Crew)

pub Move is Json

pub fn move_for(amends: Amends) -> Move {
  match amends {
    :own_up(regret) => :own_up(regret.id)
    :deliver(branch) => :deliver(branch.from)
  }
}

// A client who is one detail short of helping asks for it.
pub data Question { so_far: Account, detail: Detail }

pub fn Question.answered(self) -> Account {
  Account { ..@so_far, version: @so_far.version.adding(@detail) }
}

pub type Stage =
  | booking
  | cutting(Visit)
  | sharing(Visit)
  | asked(Visit, Question)
  | review(Report)
  | landed

// What the barber does once the hair is cut. A telling comes with what the client makes of it.
pub type Turn = tell(Account, Reaction) | keep_quiet | make_amends(Amends)

// A finished week.
pub data Report { week: Int, client: Crew, turn: Turn, shifts: List<Shift> }

pub type Season {
  pub readonly station: Station,
  pub readonly stage: Stage = :booking,
  pub readonly cuts: List<Visit> = [],
  pub readonly reports: List<Report> = [],
}
  // All that the barber has heard was said in the chair, by the client who was in it. So a secret
  // is recorded as coming from its owner only if it did.
  claim every id, trouble in @station.troubles {
    every telling in trouble.secret.tellings {
      telling.listener != :barber or any cut in @cuts { cut.includes(id, telling) }
    }
  }
  // A branch is held only for a feud, so delivering it never cools a tie.
  claim every branch in @station.branches {
    @station.ties.standing(branch.from, branch.to) == :broken
  }
  claim if @stage is :cutting(visit) { visit.is_possible(@station) }
  claim if @stage is :asked(visit, question) {
    @station.can_tell(question.so_far.trouble, visit.client, question.so_far.version)
  }

pub fn Season.new(stories: [Story]) -> Season { Season { station: Station(stories) } }

pub data RefusedMove { move: Move }

// Nothing is left to chance, so the moves are all that a saved game needs.
pub fn Season.replay(stories: [Story], moves: [Move]) -> Season {
  // No move is skipped, and none is made up.
  claim if succeeds { Season.play.calls.size == moves.size }
  claim if succeeds { Season.play never returned false }

  var season = Season(stories)
  for move in moves {
    if not season.play(move) { fail RefusedMove { move } }
  }

  season
}

spec fn Season.allows(self, move: Move) -> Bool {
  match (@stage, move) {
    (:booking, :seat(client)) => @weeks_to_regrow(client) == 0
    (:sharing(visit), :tell(id, version)) => @station.can_tell(id, visit.client, version)
    (:asked(visit, question), :answer) =>
      @station.can_tell(question.so_far.trouble, visit.client, question.answered().version)
    (:sharing(visit), :own_up(id)) => @station.regret(id)?.owner == visit.client
    (:sharing(visit), :deliver(from)) => @station.ties.mood(visit.client) != :silent
      and any held in @station.branches { held.from == from and held.to == visit.client }
    (:cutting(_), :finish_cut)
      | (:sharing(_), :keep_quiet)
      | (:asked(_, _), :shrug)
      | (:review(_), :next_week) => true
    else => false
  }
}

spec fn Season.choice(self, move: Move) -> Account? {
  match (@stage, move) {
    (_, :tell(trouble, version)) => Account { trouble, version }
    (:asked(_, question), :answer) => Account {
      ..question.so_far,
      version: question.so_far.version.adding(question.detail),
    }
    (:asked(_, question), :shrug) => question.so_far
    else => none
  }
}

// Returns false if the move can't be made now.
pub fn Season.play(edit self, move: Move) -> Bool {
  claim result or identical(self, old self)
  claim result == (old self).allows(move)

  // The barber says just what the player chose.
  claim if result and @stage is :review(report) and (old self).choice(move) is some(account) {
    @station.events.get(old @station.events.size) == Event {
      week: report.week,
      trouble: account.trouble,
      happening: :told(report.client, account.version),
    }
  }

  // Amends are the ones that the player chose, and take the place of telling or keeping quiet.
  claim before Station.make_amends(amends: made) { move_for(made) == move }
  claim if result and move is :own_up(_) | :deliver(_) {
    Station.make_amends.calls.size == 1
      and Station.tell never called
      and Station.keep_quiet never called
  }

  // Whether a client asks, and for what, follows from their reaction to what they've been told.
  claim if result and old @stage is :sharing(visit) and move is :tell(id, version) {
    match (old @station.troubles[id]).reaction(visit.client, version, old @station.ties) {
      :needs_more([detail]) =>
        @stage == :asked(visit, Question { so_far: Account { trouble: id, version }, detail })
      reaction => @stage is :review(report)
        and report.turn == :tell(Account { trouble: id, version }, reaction)
    }
  }

  // Nobody helps, or takes a secret back to its owner, except in answer to a telling or on second
  // thoughts about one.
  claim never uses Trouble.solve except [Station.follow_up, Station.help_on_second_thoughts]
  claim if move is not (:own_up(_) | :deliver(_)) { Station.help_on_second_thoughts never called }
  claim never uses Trouble.bring_back except [Station.follow_up]

  match (copy @stage, move) {
    (:booking, :seat(client)) if @weeks_to_regrow(client) == 0 =>
      @stage = :cutting(Visit(@station, client))
    (:cutting(visit), :finish_cut) => @finish_cut(visit)
    (:sharing(visit), :tell(trouble, version)) => return @tell(visit, Account { trouble, version })
    (:sharing(visit), :keep_quiet) => @end_week(visit.client, :keep_quiet)
    (:sharing(visit), :own_up(id)) => {
      regret = @station.regret(id) else return false
      return @make_amends(visit.client, :own_up(regret))
    }
    (:sharing(visit), :deliver(from)) if from != visit.client =>
      return @make_amends(visit.client, :deliver(Branch { from, to: visit.client }))
    (:asked(visit, question), :answer) => return @tell(visit, question.answered())
    (:asked(visit, question), :shrug) => return @tell(visit, question.so_far)
    (:review(report), :next_week) => @stage = if report.week < last_week {
      :booking
    } else {
      :landed
    }
    else => return false
  }

  true
}

// The week that the player is in. During a review, the station has already gone on to the next.
pub fn Season.week(self) -> Int {
  if @stage is :review(report) { report.week } else { min(@station.week, last_week) }
}

pub fn Season.weeks_to_regrow(self, member: Crew) -> Int {
  cut = @cuts.last_where(visit => visit.client == member) else return 0
  max(cut.week + weeks_between_cuts - @station.week, 0)
}

// This runs from 0 for hair that has just been cut to 1 for hair that's due.
pub fn Season.hair_growth(self, member: Crew) -> F64 {
  1.0 - F64(@weeks_to_regrow(member)) / F64(weeks_between_cuts)
}

fn Season.finish_cut(edit self, visit: Visit) {
  proved require @stage == :cutting(visit)

  listen(edit @station, visit)
  @cuts.push(visit)
  @stage = :sharing(visit)
}

// Every telling comes through here. It ends the week, unless the client asks for one more detail,
// which they do only once. They can't know whether the barber has the answer, or whose name it
// would be, so neither has any bearing on whether they ask.
fn Season.tell(edit self, visit: Visit, account: Account) -> Bool {
  reaction = @foresee(visit.client, account) else return false
  if @stage is :sharing(_) and reaction is :needs_more([detail]) {
    @stage = :asked(visit, Question { so_far: account, detail })
  } else {
    @end_week(visit.client, :tell(account, reaction))
  }

  true
}

// What the client would make of an account, or none if the barber can't give it.
pub fn Season.foresee(self, client: Crew, account: Account) -> Reaction? {
  claim (result is not none) == @station.can_tell(account.trouble, client, account.version)

  if not @station.can_tell(account.trouble, client, account.version) { return none }
  @station.troubles[account.trouble].reaction(client, account.version, @station.ties)
}

fn Season.make_amends(edit self, client: Crew, amends: Amends) -> Bool {
  if amends.client() != client or not @station.can_make(amends) { return false }
  @end_week(client, :make_amends(amends))
  true
}

// The barber takes their turn, and the rest of the week goes by.
fn Season.end_week(edit self, client: Crew, turn: Turn) {
  proved require match turn {
    :tell(account, reaction) => @foresee(client, account) == reaction
    :keep_quiet => true
    :make_amends(made) => @station.can_make(made)
  }

  claim @stage is :review(report)
    and report.client == client
    and report.turn == turn
    and if turn is :tell(account, _) {
      @station.events.get(old @station.events.size) == Event {
        week: report.week,
        trouble: account.trouble,
        happening: :told(client, account.version),
      }
    }

  (week, ties_before) = (@station.week, copy @station.ties)
  match turn {
    :tell(account, _) => @station.tell(account.trouble, client, account.version)
    :keep_quiet => @station.keep_quiet(client)
    :make_amends(made) => @station.make_amends(made)
  }

  @station.pass_week()
  shifts = @station.ties.shifts_since(ties_before)
  report = Report { week, client, turn, shifts }
  @reports.push(report)
  @stage = :review(report)
}
