// Asks on which day a hand chipped, or until which day it was perfect.
import locale
import widgets/dialog
import ../../share/wear { Day, Hand, Wear }
import ../../src/home { Manicure }

pub view WearDialog(manicure: Manicure, hand: Hand, latest_day: Day, on.choose: Wear, on.close) {
  var has_chipped = true

  fn choose(day: Day) {
    await on.choose(if @has_chipped { :chipped(day) } else { :perfect(day) })
  }

  <dialog.Dialog aria-label={hand.label} on.close={on.close()}>
    <div class="stack">
      <h2>{hand.label}</h2>
      <div class="segmented" role="group" aria-label="What happened">
        <button aria-pressed={@has_chipped} on.click={@has_chipped = true}>"It chipped"</button>
        <button aria-pressed={not @has_chipped} on.click={@has_chipped = false}>
          "It didn't chip"
        </button>
      </div>
      <p>
        if @has_chipped {
          "On which day did a nail on this hand first chip?"
        } else {
          "On which day did you last see it perfect?"
        }
      </p>
      <div class="days">
        for day in reverse 0..=latest_day key day {
          <button aria-label="Day {day}, {date_text(manicure, day)}" on.click={await choose(day)}>
            <strong>{date_text(manicure, day)}</strong>
            <small class="muted">"Day {day}"</small>
          </button>
        }
      </div>
      <button class="ghost" on.click={on.close()}>"Cancel"</button>
    </div>
  </dialog.Dialog>
}

fn date_text(manicure: Manicure, day: Int) -> Text {
  date = manicure.painted_on.plus_days(day) else panic("that day has already come")
  match manicure.sheet.days_worn - day {
    0 => "Today"
    1 => "Yesterday"
    else => "{locale.date(date, :short_weekday)}, {locale.date(date, :month_and_day)}"
  }
}
