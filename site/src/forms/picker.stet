// A field for choosing several records by name, as Fitters and Courses needed are.
import text_search
import unicode
import widgets/combobox { Option }

// Such text looks chosen, but isn't in the record. Spaces alone count as nothing.
pub fn is_unpicked(search: Str) -> Bool { not unicode.trim(search).is_empty() }

// Enter picks the first that's offered after any text, so a stray space mustn't match a name.
fn is_offered(name: Str, search: Str) -> Bool {
  search.is_empty() or (is_unpicked(search) and text_search.contains(name, search))
}

// A record that can be picked. A search only looks at its name.
pub data Choice<Id> { id: Id, name: Text }

// The list words each match by `describe`, and the field words what's chosen by `name_of`.
pub view Picker<Id: Shown + Copy + Owned>(
  id: HtmlName,
  label: Str,
  no_match: Str,
  choices: [Choice<Id>],
  describe: fn(Choice<Id>) -> Text,
  name_of: fn(Id) -> Text,
  edit chosen: List<Id>,
  edit search: Text,
) {
  live matches = choices.filter(it => is_offered(it.name, @search))

  fn choose(options: [Option]) {
    known = @chosen + choices.map(it => copy it.id)
    @chosen = options.filter_map(option => known.first_where(it => "{it}" == option.value))
  }

  <div class="picker" class.unpicked={is_unpicked(@search)}>
    <label for={id}>{label}</label>
    <combobox.MultiSelect
      id={id}
      no_options={no_match}
      chosen={@chosen.map(it => Option { value: "{it}", label: name_of(it) })}
      options={@matches.map(it => Option { value: "{it.id}", label: describe(it) })}
      on.search={@search = value}
      on.change={choose(value)}
    />
  </div>
}
