// Each coat's wins, and what to make of them.
import ../../share/coats { Coat }
import ../../share/margins
import ../../share/margins { Margin }
import ../../share/plan { Plan }
import ../../share/progress { Standing }
import ../../share/tally { Pair, Tally }
import ../../share/verdict { Verdict }
import ../../src/roster { Balance }
import ./labels { CoatLabel }

// It gives each coat's margin too, if it has the `pairs` that were tallied.
pub view Score(plan: Plan, tally: Tally, pairs: List<Pair> = []) {
  <div class="score">
    for coat in Coat.all {
      <p class="side coat-{coat.name}">
        <span class="wins">
          <strong>{tally.wins(coat)}</strong>if tally.wins(coat) == 1 { " win" } else { " wins" }
        </span>
        <CoatLabel coat={coat} plan={plan}/>
        if margins.typical(pairs, coat) is some(margin) {
          <small class="margin muted">{margin_text(margin)}</small>
        }
      </p>
    }
    <div class="bar" aria-hidden="true">
      if tally.a_wins > 0 {
        <span class="coat-a" style.flex-grow={tally.a_wins}></span>
      }
      if tally.no_winner > 0 {
        <span class="neither" style.flex-grow={tally.no_winner}></span>
      }
      if tally.b_wins > 0 {
        <span class="coat-b" style.flex-grow={tally.b_wins}></span>
      }
    </div>
  </div>
}

fn margin_text(margin: Margin) -> Text {
  days = margin.days.with_noun("day", "days")
  if margin.is_at_least { "typically by at least {days}" } else { "typically by {days}" }
}

// Only staff have a `balance`.
pub view Scoreboard(plan: Plan, standing: Standing, pairs: List<Pair>, balance: Balance? = none) {
  live tally = Tally(pairs)
  live wins = @tally.a_wins + @tally.b_wins

  <div class="card scoreboard">
    <Score plan={plan} tally={@tally} pairs={pairs}/>
    <div id="verdict">
      <h2>{headline(plan, standing, @tally)}</h2>
      <p class="muted">{reasoning(standing, @tally)}</p>
    </div>
    <dl class="stats">
      <div><dt>"Final reports"</dt><dd>{@wins + @tally.no_winner}</dd></div>
      <div><dt>"No winner"</dt><dd>{@tally.no_winner}</dd></div>
      <div><dt>"Won by a dominant hand"</dt><dd>"{@tally.dominant_wins} of {@wins}"</dd></div>
      if balance is some(counts) {
        <div><dt>"Cut short"</dt><dd>{counts.cut_short}</dd></div>
        <div><dt>"Withdrawn"</dt><dd>{counts.withdrawn}</dd></div>
        <div id="on-dominant">
          <dt>"On the dominant hand"</dt>
          <dd><CoatLabel coat={:a} plan={plan}/>" "<strong>{counts.a_on_dominant}</strong></dd>
          <dd><CoatLabel coat={:b} plan={plan}/>" "<strong>{counts.b_on_dominant}</strong></dd>
        </div>
      }
    </dl>
  </div>
}

pub fn headline(plan: Plan, standing: Standing, tally: Tally) -> Text {
  match Verdict(standing, tally) {
    :no_wins => "No wins yet"
    :neck_and_neck => "Neck and neck"
    :ahead_so_far(coat) => "{coat.name_in(plan)} is ahead so far"
    :lasts_longer(coat) => "{coat.name_in(plan)} lasts longer"
    :no_clear_difference => "No clear difference"
    :ended_early => "Ended early, with no verdict"
    :clearly_ahead(coat) => "{coat.name_in(plan)} is clearly ahead"
    :could_be_luck(coat) => "{coat.name_in(plan)} is ahead, but it could be luck"
  }
}

fn reasoning(standing: Standing, tally: Tally) -> Text {
  match Verdict(standing, tally) {
    :no_wins | :neck_and_neck =>
      "A coat wins when its hand is confirmed intact after the same client's other hand chipped."
    :ahead_so_far(_) => "There's no verdict until final reports hold all of the trial's places."
    :ended_early => "The trial was ended before final reports held all of its places."
    :lasts_longer(_) | :clearly_ahead(_) | :could_be_luck(_) => luck_text(tally)
    :no_clear_difference if tally.leader() is none => not_shown_equal
    :no_clear_difference => "{luck_text(tally)} {not_shown_equal}"
  }
}

const not_shown_equal = "This result doesn't show that the coats are equal."

fn luck_text(tally: Tally) -> Text {
  in_hundred = (tally.chance_of_luck() * 100.0).round().to_int_clamped(0, 100)
  how_often = match in_hundred {
    0 => "less than once in 100 trials"
    100 => "every time"
    else => "in about {in_hundred} of 100 trials"
  }

  "Two equally good coats would split their wins at least this unevenly {how_often}."
}
