// The fields in which a form asks for a person, who is found by their name or their post.
import editing { Draft }
import widgets/combobox
import ../../share/spelling
import ../../src/officers { Officer }

const prompt = "A name or a post"
const nobody_matches = "Nobody here has that name or post."
const nobody_chosen = "Choose someone from the list."

// For a part of a form's draft. `people` is none until they're known. `saved` is whom the form
// opens with, who needn't be one of them. A caller that sets `person` itself has to clear `typed`,
// or they may not be among the options.
pub view PersonField(
  label: Str,
  id: HtmlName,
  edit person: Draft<Text?>,
  people: [Officer]?,
  saved: Officer? = none,
  edit typed: Text = "",
) {
  live options = people.map(everyone => matching(everyone, @typed))

  <Frame label={label} id={id}>
    <combobox.SelectField
      id={id}
      value={edit @person}
      options={@options}
      saved={saved.map(option_for)}
      mode={:auto_highlight}
      no_options={nobody_matches}
      not_an_option={nobody_chosen}
      placeholder={if saved is none { prompt }}
      required
      on.search={@typed = value}
    />
  </Frame>
}

// For a form that has no draft, and is read by its fields' names.
pub view NamedPersonField(label: Str, name: HtmlName, people: [Officer]) {
  var typed = ""

  <Frame label={label} id={name}>
    <combobox.SearchableSelect
      id={name}
      name={name}
      options={matching(people, @typed)}
      mode={:auto_highlight}
      no_options={nobody_matches}
      not_an_option={nobody_chosen}
      placeholder={prompt}
      required
      on.search={@typed = value}
    />
  </Frame>
}

// Enter only chooses here, though a combobox lets it send the form whenever no option is active.
view Frame(label: Str, id: HtmlName, children: view()) {
  <div class="person-field" on.keydown={if event.key == "Enter" { event.prevent_default() }}>
    <label for={id}>{label}</label>
    children()
  </div>
}

fn matching(people: [Officer], typed: Str) -> List<combobox.Option> {
  wanted = spelling.fold(typed)
  people.map(option_for).filter(option => spelling.fold(option.label).contains(wanted.trim()))
}

fn option_for(officer: Officer) -> combobox.Option {
  label: Text = if officer.post.is_blank() {
    officer.name
  } else {
    "{officer.name}, {officer.post}"
  }

  combobox.Option { value: officer.id, label }
}
