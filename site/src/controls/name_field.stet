// The field for a hazard's or a landing's name.
import ../state/edits { Named }

const longest_name = 40

pub view NameField(named: Named, name: Text, ...input) {
  <input
    ...
    maxlength={longest_name}
    value={edits.typed_name(named) else name}
    on.input={edits.type_name(named, value)}
    on.change={edits.finish_name()}
  />
}
