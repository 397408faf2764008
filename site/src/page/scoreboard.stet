// The panel along the top: the towns to choose from, the line's sum, and the crowd so far.
import widgets/tabs
import ../lessons { Lesson }
import ../rules/crowd { fan_count }
import ../rules/ties { Ties }
import ./evening
import ./pointer
import ./session

fn open_town(lesson: Lesson) {
  pointer.let_go()
  pointer.leave()
  session.open(lesson)
}

pub view Scoreboard() {
  <header>
    <div class="towns">
      <h1>"The Narrowest Place"</h1>
      <tabs.Tabs
        id="towns"
        aria-label="Towns"
        items={Lesson.all}
        selected={session.current.lesson}
        on.select={open_town(value)}
      >
        view label(lesson) { {lesson.title} }
      </tabs.Tabs>
    </div>
    // The key makes the whole sum arrive afresh when a hunt starts or ends.
    <Sum key={session.line.is_students}/>
    <Attendance/>
  </header>
}

view Sum() {
  line = session.line

  <div class="sum" class.hunting={line.is_students}>
    <Equation marked={line.marked} total={line.width}/>
    <p class="caption">
      if line.is_students {
        "width on your line"
        <span class="flow-rate">"Flow {session.current.flow.total}"</span>
      } else {
        "width on the line = most fans a beat"
        <TieCount/>
      }
      <Goal/>
    </p>
  </div>
}

view Equation(marked: [Size], total: Int) {
  <p class="equation" class.long={marked.size > 7}>
    for k, id in marked key id {
      if k > 0 { <span>"+"</span> }
      <b>"{session.current.width_of(id)}"</b>
    }
    if not marked.is_empty() { <span>"="</span> }
    <strong key={total}>"{total}"</strong>
  </p>
}

view Goal() {
  puzzle = session.current

  <span class="goal" class.met={puzzle.is_solved()}>
    "Goal {puzzle.lesson.goal}"
    if puzzle.is_solved() { " met" }
  </span>
}

view TieCount() {
  live count = Ties(session.current.flow).lines.size

  if @count > 1 { <span class="ties">"{@count.with_commas()} lines tie"</span> }
}

view Attendance() {
  tally = evening.tally

  <div class="attendance">
    <p><strong>{tally.inside.with_commas()}</strong>" of {fan_count.with_commas()} inside"</p>
    <progress aria-label="Fans inside" max={fan_count} value={tally.inside}></progress>
    <p class="caption">
      if tally.fans_cut_off > 0 { <em>"{tally.fans_cut_off.with_commas()} cut off · "</em> }
      <span class="arriving">"{tally.arriving} got in"</span>
      " on beat {tally.beats.with_commas()}"
      if tally.arriving > session.current.flow.total { ", from a backlog" }
    </p>
  </div>
}
