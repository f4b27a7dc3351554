// A field for naming a few classmates.
import locale
import text_search
import widgets/combobox { MultiSelect, Option }
import widgets/toasts
import ../../share/naming { Named, max_named, name_key }
import ../../src/answers { Classmate }

// `typed` follows what's in the field. Those who are `on_other_list` aren't offered.
pub view ClassmatePicker(
  label: Str,
  classmates: [Classmate],
  chosen: [Text],
  edit typed: Text,
  on_other_list: [Text] = [],
  on.change: Named,
) {
  fn choose(options: [Option]) {
    named = Named.of(options.map(option => option.value)) else return toasts.show(
      "You can name up to {max_named}. Take someone off first.",
      kind: :warning,
    )

    on.change(named)
  }

  <MultiSelect
    aria-label={label}
    placeholder="Type a name"
    chosen={chosen.map(id => option_for(id, classmates))}
    options={matching(classmates.filter(it => not on_other_list.has(it.id)), @typed)}
    no_options="No other classmate matches. They may not have joined yet."
    on.search={@typed = value}
    on.change={choose(value)}
  />
}

fn option_for(id: Str, classmates: [Classmate]) -> Option {
  Option {
    value: id,
    label: classmates.first_where(it => it.id == id)?.name else "Someone who left",
  }
}

// A key may join letters into one, as in Korean, so part of a name is also sought as it's written.
fn matching(classmates: [Classmate], search: Str) -> List<Option> {
  wanted = name_key(search)
  var found = classmates.filter(it => {
    text_search.contains(it.name, search) or text_search.contains(name_key(it.name), wanted)
  })

  locale.sort_by(edit found, it => it.name)
  found.map(it => Option { value: it.id, label: it.name })
}
