// What the board shows until there's something to put on it.
import icons { Icon }
import ../forms/editor { Form }
import ../office

pub view FirstSteps() {
  <ol class="list">
    <Step
      is_done={not office.register.courses.is_empty()}
      button="Add course"
      opens={:course(none)}
    >
      "List your courses"<small>"These are what certificates are issued for."</small>
    </Step>
    <Step is_done={not office.register.models.is_empty()} button="Add model" opens={:model(none)}>
      "Add each model, and its routes to approval"
      <small>"A route might be one course and three supervised jobs."</small>
    </Step>
    <Step
      is_done={not office.register.installers.is_empty()}
      button="Add installer"
      opens={:installer(none)}
    >
      "Add your installers, and their certificates"
      <small>"Then record their jobs, and the approvals follow."</small>
    </Step>
  </ol>
}

view Step(is_done: Bool, button: Str, opens: Form, children: view()) {
  <li>
    <span class.success={is_done}>
      <Icon name={if is_done { icons.circle_check } else { icons.circle }}/>
    </span>
    <div>children()</div>
    <button on.click={editor.open(opens)}>{button}</button>
  </li>
}
