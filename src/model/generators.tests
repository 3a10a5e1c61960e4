// Makes random models, each with the script that gives the program the same scenario.
import random
import ./model { LinkChange, Model, Move, Outage, Span, Term, home_of, worker_count }

fn Model.add_source(edit self, number: Int) {
  @script.add("source c{@cells.size} = {number} on w{home_of(@cells.size)}\n")
  @histories.push([number])
  @cells.push(:source)
}

fn Model.add_cell(edit self, edit rng: random.Rng) {
  (id, number) = (@cells.size, rng.between(-3, 3))
  if id == 0 or rng.below(id + 1) < 2 { return @add_source(number) }
  @histories.push([number])
  var text = "{number}"
  if rng.below(15) == 0 {
    @cells.push(:constant(number))
  } else {
    first = Size(rng.below(id))
    terms = List.filled_by([0, 1, 1, 1, 2, 3, 5][rng.below(7)], _ => Term {
      symbol: "++--/".char_list()[rng.below(5)],
      operand: Size(rng.below(id)),
    })

    @cells.push(:formula(first, terms))
    text = "c{first}"
    for term in terms { text = "({text} {term.symbol} c{term.operand})" }
  }

  @script.add("cell c{id} = {text} on w{home_of(id)} takes {rng.below(3) * rng.below(5)}\n")
}

fn Model.add_outage(edit self, outage: Outage) {
  @outages.push(outage)
  command = if outage.is_down { "crash" } else { "restart" }
  @script.add("at {outage.time} {command} w{outage.worker}\n")
  verb = if outage.is_down { "crashes" } else { "restarts" }
  @echoes.push((outage.time, "worker w{outage.worker} {verb}"))
}

fn Model.add_move(edit self, move: Move) {
  @moves.push(move)
  @script.add("at {move.time} move c{move.cell} to w{move.worker}\n")
  @echoes.push((move.time, "c{move.cell} moves to w{move.worker}"))
}

fn Model.add_link_change(edit self, change: LinkChange) {
  @link_changes.push(change)
  @script.add("at {change.time} delay w{change.from} -> w{change.to} {change.delay.range()}\n")
}

fn Span.range(self) -> Text { "{@shortest}..{@longest}" }

// Most start at 0, so that messages often overtake each other.
fn random_span(edit rng: random.Rng, limit: Int) -> Span {
  longest = rng.below(limit)
  Span { shortest: if rng.below(3) == 0 { rng.between(0, longest) } else { 0 }, longest }
}

fn Model.add_watches(edit self, edit rng: random.Rng) {
  for id, cell in @cells {
    if cell is :source or rng.below(3) > 0 { continue }
    @watched.push(id)
    @script = "watch c{id}\n{@script}"
  }

  @patience = [0, 1, 3, 10, 30, 200][rng.below(6)]
  @script.add("patience {@patience}\n")
}

// Many things happen at the same tick. Workers may be left down.
pub fn random_model(edit rng: random.Rng, has_watches: Bool, has_moves: Bool) -> Model {
  var model = Model {}
  for _ in 0..rng.between(worker_count, 14) { model.add_cell(edit rng) }
  model.add_events(edit rng, has_watches, has_moves)
  model
}

// Its totals each read nearly all of its sources, so their labels are alike and have two blocks.
pub fn wide_model(edit rng: random.Rng) -> Model {
  var model = Model {}
  sources = rng.between(66, 72)
  for _ in 0..sources { model.add_source(1) }
  for total in 0..rng.between(2, 4) {
    rows = List.filled_by(sources, row => Size(row)).filter(_ => total == 0 or rng.below(40) > 0)
    model.add_sum(rows, takes: rng.below(3))
  }

  for _ in 0..rng.between(1, 3) {
    totals =
      List.filled_by(rng.between(2, 4), _ => Size(rng.between(sources, model.cells.size - 1)))
    model.add_sum(totals + [Size(rng.below(sources))], takes: rng.below(3))
  }

  model.add_events(edit rng, has_watches: rng.below(3) == 0, has_moves: true)
  model
}

fn Model.add_sum(edit self, cells: [Size], takes: Int) {
  id = @cells.size
  @histories.push([])
  @cells.push(:formula(cells[0], cells[1..].map(operand => Term { symbol: '+', operand })))
  text = cells.map(cell => "c{cell}").join(" + ")
  @script.add("cell c{id} = {text} on w{home_of(id)} takes {takes}\n")
}

fn Model.add_events(edit self, edit rng: random.Rng, has_watches: Bool, has_moves: Bool) {
  if has_watches { @add_watches(edit rng) }
  @usual_delay = random_span(edit rng, 8)
  @script.add("delay {@usual_delay.range()}\n")

  for _ in 0..rng.below(80) {
    @last_time += rng.below(3) * rng.below(8)
    time = @last_time
    (cell, worker) = (rng.below(@cells.size), rng.below(worker_count))
    is_down = @is_worker_down(worker, time)
    if has_moves and rng.below(3) == 0 {
      @add_move(Move { time, cell, worker })
    } else if @cells[cell] is :source {
      number = rng.between(-3, 3)
      @histories[cell].push(number)
      @edits.push((time, cell))
      @script.add("at {time} set c{cell} = {number}\n")
    } else if is_down or rng.below(3) == 0 {
      @add_outage(Outage { time, worker, is_down: not is_down })
    } else {
      delay = random_span(edit rng, 30)
      @add_link_change(LinkChange { time, from: worker, to: home_of(cell), delay })
    }
  }
}

pub fn restart_all(edit model: Model, edit rng: random.Rng) {
  for worker in 0..worker_count {
    if model.is_worker_down(worker, model.last_time) {
      model.add_outage(Outage { time: model.last_time + rng.below(20), worker, is_down: false })
    }
  }
}
