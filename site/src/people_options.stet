// People as a combobox offers them.
import text_search
import widgets/combobox
import ../../src/officers { Officer }

pub fn matching(everyone: [Officer], typed: Str) -> List<combobox.Option> {
  everyone.map(of).filter(option => text_search.contains(option.label, typed.trim()))
}

pub fn of(officer: Officer) -> combobox.Option {
  label: Text = if officer.post.is_blank() {
    officer.name
  } else {
    "{officer.name}, {officer.post}"
  }

  combobox.Option { value: officer.id, label }
}
