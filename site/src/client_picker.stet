// The desk's field for a client who has an account. It gives its form a `client_id`.
import text_search
import unicode
import widgets/combobox
import ../../share/direction { isolate }
import ../../src/enrolling { Candidate }

const most_matches = 50

// `on.replace` is called when one client takes the place of another. Picking the first client, or
// the same one again, replaces nobody.
pub view ClientPicker(candidates: List<Candidate>, on.replace) {
  var search = ""
  var picked: Text? = none  // It outlasts the search for the next client.
  live options =
    candidates.map(it => combobox.Option { value: it.id, label: "{isolate(it.name)} ({it.email})" })
  live matches = @options.filter(option => text_search.contains(option.label, @search))

  // SearchableSelect sends the client whose label is in its field, ignoring case, but its events
  // only give the field's words. So the client has to be worked out from those, in the same way. No
  // one event will do, since a label can be typed in full, chosen from the list, or put back by
  // Escape.
  fn follow_label(words: Str) {
    option = @options.first_where(it => unicode.equals_no_case(it.label, words.trim())) else return
    if @picked is some(earlier) and earlier != option.value { on.replace() }
    @picked = option.value
  }

  <div>
    <label>
      "Client"
      <combobox.SearchableSelect
        name="client_id"
        options={@matches[..min(@matches.size, most_matches)]}
        on.search={
          @search = value
          follow_label(value)
        }
        on.change={follow_label(value)}
        on.keyup.escape={follow_label(value)}
        placeholder="Search by name or email"
        no_options="Nobody who can take part matches that."
        not_an_option="Choose a client from the list."
        required
      />
    </label>
    <small class="muted">
      "Clients who have an open report, have finished this trial, or could have seen it as staff aren't listed."
    </small>
  </div>
}
