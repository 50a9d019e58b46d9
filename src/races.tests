// Several people act on one shift at the same moment, each from a screen that the others are about
// to make stale. What happens has to be what a plain model gives for their calls in some order.
import calls { Edit, Seen }
import tasks
import server/scenarios { Reply, TestClient, wait }
import ../share/reports { Report }
import ./cast { last_friday, open_harbor, worked }
import ./history { Deed }
import ./main { play }
import ./reviews { EditedShift }
import ./shift_lists { Shift, Status }
import ./shifts
import ./matches

// There are few figures, so that an edit often changes nothing, or puts back the old ones.
type Remade = Int where 0 <= it <= 2
type Move = verify | put_back | send_back | save(Remade) | remove

table Person | label: Str | is_manager: Bool {
  mia        | "Mia"      | true
  max        | "Max"      | true
  rae        | "Rae"      | false
  roz        | "Roz"      | false
}

// Whoever makes a move has the role for it, so the refusals come from the race.
data Act { move: Move, is_deputy: Bool }

table person_for(move: Move, is_deputy: Bool) -> Person {
  :verify or :put_back or :send_back or :remove | false => :mia
  :verify or :put_back or :send_back            | true  => :max
  :save(_)                                      | false => :rae
  :save(_) or :remove                           | true  => :roz
}

type Rounds = List<[Act; 3]> where it.size <= 12

const orders = [[0, 1, 2], [0, 2, 1], [1, 0, 2], [1, 2, 0], [2, 0, 1], [2, 1, 0]]
const note = "Count again."

fn dinner(remade: Int) -> Report { worked(last_friday, :dinner, 200, remade) }

// ## The model, from NOTES.md

data Model {
  remade: Int = 0,
  status: Status = :waiting,
  is_removed: Bool = false,
  steps: List<(Text, Deed, Int)> = [("Rae", :entered, 0)],
}

// Gives the remakes that were last verified, if they aren't the present ones.
fn Model.verified_as(self) -> Int? {
  (_, _, remade) = try @steps.last_where(((_, deed, _)) => deed is :verified)
  if remade == @remade { none } else { remade }
}

// Returns whether the act is accepted.
fn Model.apply(edit self, act: Act, seen: Model) -> Bool {
  person = person_for(act.move, act.is_deputy)
  if @is_removed or @remade != seen.remade { return false }
  if act.move is not :save(_) and @status != seen.status { return false }

  match act.move {
    :verify if @status is :verified => return false
    :verify => @record(person, :verified, :verified)
    :put_back if @verified_as() != seen.verified_as() => return false
    :put_back => {
      @remade = @verified_as() else return false
      @record(person, :verified, :put_back)
    }
    :send_back if @status is :sent_back => return false
    :send_back => @record(person, :sent_back, :sent_back(note))
    :save(remade) if remade != @remade => {
      @remade = remade
      @record(person, :waiting, :edited)
    }
    :save(_) => if @status is :sent_back { @record(person, :waiting, :resubmitted) }
    :remove => {
      was_reviewed = @steps.any(((_, deed, _)) => deed is :verified | :sent_back(_))
      @is_removed = @status is not :verified and (person.is_manager or not was_reviewed)
      return @is_removed
    }
  }

  true
}

fn Model.record(edit self, person: Person, status: Status, deed: Deed) {
  @status = status
  @steps.push((person.label, deed, @remade))
}

// Gives the model after these acts, if taking them in this order explains which were accepted.
fn Model.after(self, acts: [Act], order: [Int], accepted: [Bool]) -> Model? {
  var model = copy self
  for i in order {
    if model.apply(acts[i], self) != accepted[i] { return none }
  }

  if model.is_removed { Model { is_removed: true } } else { model }
}

// ## The server

fn send(clients: [TestClient], act: Act, id: Str, model: Model) -> Reply {
  client = clients[Int(person_for(act.move, act.is_deputy))]
  report = dinner(model.remade)
  seen = Seen.of(Shift { id, report, status: model.status })
  match act.move {
    :verify => client.post_call(Server.reviews.verify(seen))
    :put_back => {
      edited = EditedShift { shift: seen.value, verified_as: model.verified_as().map(dinner) }
      client.post_call(Server.reviews.put_back(Seen.of(edited)))
    }
    :send_back => client.post_call(Server.reviews.send_back(seen, note))
    :save(remade) => client.post_call(Server.shifts.update(id, Edit.of(report, dinner(remade))))
    :remove => client.post_call(Server.shifts.remove(seen))
  }
}

fn read_back(manager: TestClient, id: Str) -> Model {
  listed = manager.send(Server.shift_lists.one(id)) catch e {
    expect e.kind is :not_found
    return Model { is_removed: true }
  }

  steps =
    manager.send(Server.history.of_shift(id)).map(it => (it.person, it.deed, Int(it.report.remade)))
  Model { remade: listed.shift.report.remade, status: listed.shift.status, steps }
}

test "three calls at once end as they would have in some order" (rounds: Rounds) with scenarios {
  set_time_limit(5m)
  play(() => {
    harbor = open_harbor()
    clients = [
      harbor.mia,
      harbor.hire("Max", :manager, none),
      harbor.rae,
      harbor.hire("Roz", :leader, harbor.reds),
    ]
    rival_id = harbor.work(harbor.ben, harbor.blues, dinner(1))

    var id = "", model = Model { is_removed: true }
    for acts in rounds {
      if model.is_removed {
        (id, model) = (harbor.rae.send(Server.shifts.add(harbor.reds, dinner(0))), Model {})
      }

      replies = tasks.map_index(3, i => send(clients, acts[i], id, model))
      expect replies.all(reply => reply.status() < 500)
      accepted = replies.map(reply => reply.status() == 200)
      possible = orders.filter_map(order => model.after(acts, order, accepted))
      model = read_back(harbor.mia, id)
      expect possible.has(model)

      // The rival plays against these figures just while they're verified.
      played = harbor.ben.send(Server.matches.of_shift(rival_id, none)).played
      expect played.map(it => it.report)
        == if model.status is :verified { [dinner(model.remade)] } else { [] }
    }
  })
}

type Delay = Int where 0 <= it <= 3

test "of three calls that would each give a crew the same shift, just one succeeds" (
  delays: [Delay; 3],
) with scenarios {
  set_time_limit(5m)
  play(() => {
    harbor = open_harbor()
    (rae, roz) = (harbor.rae, harbor.hire("Roz", :leader, harbor.reds))
    lunch = worked(last_friday, :lunch, 100, 3)
    lunch_id = rae.send(Server.shifts.add(harbor.reds, lunch))
    replies = tasks.map_index(3, i => {
      wait(1ms * delays[i])
      match i {
        0 => rae.post_call(Server.shifts.add(harbor.reds, dinner(i)))
        1 => roz.post_call(Server.shifts.add(harbor.reds, dinner(i)))
        else => roz.post_call(Server.shifts.update(lunch_id, Edit.of(lunch, dinner(i))))
      }
    })

    expect replies.count(reply => reply.contains("already has a shift")) == 2
    winner = replies.find_where(reply => reply.status() == 200) else panic("nobody succeeded")
    saved = harbor.mia.send(Server.reviews.queue(harbor.id)).map(listed => listed.shift.report)
    expect saved.filter(report => report.daypart is :dinner) == [dinner(winner)]
  })
}
