// Names that are written from right to left. A test can't ask a browser where a letter is drawn, so
// these work that out from the page's text.
import test_tabs
import server/scenarios { wait }
import ../share/plan { Plan }
import ./conclusion { win_for_glass }
import ./enrolling { Salon, open_salon }
import ./home { lines_shown }
import ./main { play }
import ./places { enroll_first }
import ./results { finish_coats }
import ./trials { new_trial, usual_plan }

fn backward(text: Str) -> Text {
  var turned = ""
  for char in text.chars { turned = "{char}{turned}" }
  turned
}

// An English line's characters from left to right, by as much of Unicode's rules as these tests
// need. A Hebrew or Arabic letter begins a run that's drawn backward, and which takes in any digits
// and all that's between them, up to the next Latin letter. Text between U+2068 and U+2069 is drawn
// by itself, and counts as a mark of punctuation.
fn drawn(line: Str) -> Text {
  var done = "", run = "", undecided = "", isolated: Text? = none
  for char in line.chars {
    if edit isolated is some(inside) and char != '\u{2069}' {
      inside.push_char(char)
    } else if char == '\u{2068}' {
      isolated = ""
    } else if isolated.take() is some(inside) {
      is_backward = inside.chars.any(is_right_to_left)
      undecided.add(if is_backward == run.is_empty() { backward(inside) } else { inside })
    } else if is_right_to_left(char) and run.is_empty() {
      (done, run, undecided) = ("{done}{undecided}", "{char}", "")
    } else if is_right_to_left(char) or (char.is_digit() and not run.is_empty()) {
      (run, undecided) = ("{run}{undecided}{char}", "")
    } else if char is 'a'..='z' | 'A'..='Z' {
      (done, run, undecided) = ("{done}{backward(run)}{undecided}{char}", "", "")
    } else {
      undecided.push_char(char)
    }
  }

  "{done}{backward(run)}{undecided}"
}

fn is_right_to_left(char: Char) -> Bool { char is '\u{5d0}'..='\u{6ff}' }

fn drawn_in_english(line: Str, glass: Str, diamond: Str) -> Text {
  drawn(line).replace(backward(glass), "Glass").replace(backward(diamond), "Diamond")
}

// This is what Chromium draws.
expect drawn_in_english("זכוכית 1, יהלום 2 · יהלום is ahead so far", "זכוכית", "יהלום")
  == "Diamond · 2 Diamond ,1 Glass is ahead so far"

test "an earlier trial's score is drawn in the same order whatever its coats are written in"
    with scenarios, test_tabs {
  (glass, diamond) = each(("זכוכית", "יהלום"), ("زجاج", "ماس"))
  play(() => {
    (usual, plan) = (open_salon(), Plan { ..usual_plan, coat_a: glass, coat_b: diamond, size: 6 })
    salon = Salon { ..usual, trial: new_trial(usual.owner, plan) }
    clients = enroll_first(salon, 3)
    wait(24h)
    win_for_glass(salon, clients[0])
    for client in clients[1..] { finish_coats(salon, client, :chipped(0), :perfect(1)) }
    for client in clients {
      expect drawn_in_english(lines_shown(client.phone)[2], glass, diamond)
        == "Glass 1, Diamond 2 · Diamond is ahead so far"
    }
  })
}
