import icons { Icon }
import ../effects { Effect }

pub view EffectList(effects: [Effect]) {
  <ul class="effects">
    for at, effect in effects key at {
      <li class={effect.tone.name}>
        <Icon
          name={if effect.tone == :loss { icons.circle_arrow_down } else { icons.circle_arrow_up }}
        />
        <span><b>"{effect.subject}: "</b>{effect.detail}</span>
      </li>
    }
  </ul>
}
