// People as a combobox offers them.
import widgets/combobox
import ../../share/spelling
import ../../src/officers { Officer }

pub fn matching(everyone: [Officer], typed: Str) -> List<combobox.Option> {
  wanted = spelling.fold(typed)
  everyone.map(of).filter(option => spelling.fold(option.label).contains(wanted.trim()))
}

pub fn of(officer: Officer) -> combobox.Option {
  label: Text = if officer.post.is_blank() {
    officer.name
  } else {
    "{officer.name}, {officer.post}"
  }

  combobox.Option { value: officer.id, label }
}
