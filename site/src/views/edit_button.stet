import icons { Icon }

// The pencil at the end of a row.
pub view EditButton(...button) {
  <button class="ghost icon small" ...><Icon name={icons.pencil}/></button>
}
