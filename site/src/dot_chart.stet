// Each client as a pair of connected dots, one for each coat, along the days of the trial.
import widgets/tooltips
import ../../share/coats { Coat }
import ../../share/direction { isolate }
import ../../share/margins
import ../../share/margins { Margin }
import ../../share/plan { max_days, Plan }
import ../../share/tally { Pair }
import ../../share/wear { Report }
import ./labels { CoatLabel, wear_text }

pub data ChartRow { name: Text, pair: Pair, is_own: Bool = false }

type Group = won(Coat) | no_winner | still_open

const groups: List<Group> = [:won(:a), :won(:b), :no_winner, :still_open]

fn group_of(pair: Pair) -> Group {
  if not pair.is_final { return :still_open }
  if pair.outcome() is :won(coat) { :won(coat) } else { :no_winner }
}

fn heading(group: Group, plan: Plan) -> Text {
  match group {
    :won(coat) => "{coat.name_in(plan)} lasted longer"
    :no_winner => "No winner"
    :still_open => "Still wearing, and not counted yet"
  }
}

// The clients whose nails chipped soonest come first.
fn rows_in(group: Group, rows: [ChartRow]) -> List<ChartRow> {
  rows.filter(row => group_of(row.pair) == group).sorted_by(row => {
    left = row.pair.report.left.day() else max_days
    right = row.pair.report.right.day() else max_days
    (min(left, right), max(left, right))
  })
}

pub view DotChart(plan: Plan, rows: List<ChartRow>) {
  <figure class="chart card">
    <figcaption>
      <h2>"Each client's two hands"</h2>
      <Legend plan={plan}/>
    </figcaption>
    for i, group in groups key i {
      members = rows_in(group, rows)
      if members.is_empty() { continue }
      <div class="group" class.open={group is :still_open}>
        <h3>"{heading(group, plan)} ({members.size})"</h3>
        <Axis days={plan.days}/>
        for j, row in members key j { <Dumbbell plan={plan} row={row}/> }
      </div>
    }
  </figure>
  <tooltips.Tooltips/>
}

view Legend(plan: Plan) {
  <div class="legend">
    for coat in Coat.all { <CoatLabel coat={coat} plan={plan}/> }
    <span>
      <svg class="key" aria-hidden="true"><Mark coat={:a} is_chipped={true}/></svg>
      "Filled: first chip"
    </span>
    <span>
      <svg class="key" aria-hidden="true"><Mark coat={:a} is_chipped={false}/></svg>
      "Hollow: still perfect when last checked"
    </span>
  </div>
}

fn ticks(days: Int) -> List<Int> {
  step = if days <= 7 { 1 } else if days <= 16 { 2 } else if days <= 24 { 3 } else { 7 }
  List.filled_by(days / step + 1, i => i * step)
}

// How far across the chart a day is, in percent.
fn across(day: Int, days: Int) -> Text { (F64(day) * 100.0 / F64(days)).to_fixed(1) }

view Axis(days: Int) {
  <div class="line axis" aria-hidden="true">
    <span class="name">"Day"</span>
    <svg class="track">
      for day in ticks(days) { <text x="{across(day, days)}%" y="14">{day}</text> }
    </svg>
  </div>
}

// Two dots on the same day are moved apart, so that both show.
fn height(pair: Pair, coat: Coat) -> Int {
  if pair.report.left.day() != pair.report.right.day() { return 17 }
  if coat is :a { 9 } else { 25 }
}

view Dumbbell(plan: Plan, row: ChartRow) {
  live wear_texts =
    Coat.all.map(coat => "{coat.name_in(plan)}: {wear_text(row.pair.wear_of(coat))}.")
  live summary = "{isolate(row.name)}. {@wear_texts.join(" ")}"

  <div class="line client" class.own={row.is_own} tabindex="0" data-tip={@summary}>
    <span class="name" dir="auto">{isolate(row.name)}</span>
    <svg class="track" role="img" aria-label={@summary}>
      for day in ticks(plan.days) {
        <line class="grid" x1="{across(day, plan.days)}%" x2="{across(day, plan.days)}%" y2="100%"/>
      }
      if row.pair.wear_of(:a).day() is some(a) and row.pair.wear_of(:b).day() is some(b) {
        <line
          class="join"
          x1="{across(a, plan.days)}%"
          y1={height(row.pair, :a)}
          x2="{across(b, plan.days)}%"
          y2={height(row.pair, :b)}
        />
      }
      for coat in Coat.all {
        wear = row.pair.wear_of(coat)
        day = wear.day() else continue
        <svg class="dot coat-{coat.name}" x="{across(day, plan.days)}%" y={height(row.pair, coat)}>
          <Mark coat={coat} is_chipped={wear is :chipped(_)}/>
        </svg>
      }
    </svg>
    <span class="note">{note(row.pair)}</span>
  </div>
}

view Mark(coat: Coat, is_chipped: Bool) {
  match coat {
    :a => <circle class="mark" class.chipped={is_chipped} r="5.5"/>
    :b => <path class="mark" class.chipped={is_chipped} d="M0 -6.5L6.5 0L0 6.5L-6.5 0Z"/>
  }
}

fn note(pair: Pair) -> Text {
  if not pair.is_final {
    return if pair.report == Report {} { "No word yet" } else { "" }
  }

  match pair.outcome() {
    :won(coat) => margin_text(margins.of_win(pair, coat) else panic("it's a final win"))
    :same_day => "Same day"
    :no_chips => "No chips"
    :unconfirmed => "Not confirmed"
  }
}

fn margin_text(margin: Margin) -> Text {
  if margin.is_at_least { return "By {margin.days}+ days" }
  "By {margin.days.with_noun("day", "days")}"
}
