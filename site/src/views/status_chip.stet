import icons { Icon }
import ../rules/standing { Standing }
import ../words

pub view StatusChip(standing: Standing) {
  <span class="standing is-{standing.status.name}" class.is-ending={standing.ends_soon()}>
    match standing.status {
      :approved if standing.ends_soon() => <Icon name={icons.hourglass}/>
      :approved => <Icon name={icons.badge_check}/>
      :training => <Icon name={icons.graduation_cap}/>
      :lapsed => <Icon name={icons.timer_off}/>
      :expired => <Icon name={icons.file_x}/>
      :unapproved => <Icon name={icons.circle_dashed}/>
      :left => <Icon name={icons.log_out}/>
    }
    <span><b>{standing.status.label}</b>" "<small>{words.standing_detail(standing)}</small></span>
  </span>
}
