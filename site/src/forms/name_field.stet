// A field that has to hold more than spaces.
pub view NameField(label: Str, edit value: Text) {
  <label>{label} <input required pattern=`.*\S.*` value={edit @value}/></label>
}
