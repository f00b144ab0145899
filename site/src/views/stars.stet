import icons { Icon }

pub view Star(is_earned: Bool) {
  <Icon name={icons.star} class={if is_earned { "star is-earned" } else { "star" }}/>
}
