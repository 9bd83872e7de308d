// Small views that several screens share.
import icons { Icon }
import locale
import ../rules/agreement { Kind }
import ../rules/money { Percent }

// The sign of a kind of agreement, or of the list price.
pub view KindMark(kind: Kind?) {
  <span class="mark" data-kind={kind} role="img" aria-label={kind?.label else "No agreement"}>
    match kind {
      some(:promise) => <Icon name={icons.lock}/>
      some(:net) => <Icon name={icons.dollar_sign}/>
      some(:discount) => <Icon name={icons.percent}/>
      none => <Icon name={icons.list}/>
    }
  </span>
}

// Where a price comes from. The children go under its name.
pub view Source(kind: Kind?, name: Str, children: view()) {
  <span class="source">
    <KindMark kind={kind}/>
    <span class="two-lines"><span class.muted={kind is none}>{name}</span> children()</span>
  </span>
}

pub view Margin(margin: Percent?, is_thin: Bool) {
  <span class="margin" class.thin={is_thin}>
    if is_thin {
      <span role="img" aria-label="Under the floor"><Icon name={icons.triangle_alert}/></span>
    }
    if margin is some(share) { "{locale.number(share, decimals: 2)}%" } else { "Free" }
  </span>
}

pub view Stat(label: Str, figure: Str, note: Str, is_alarming: Bool = false) {
  <div>
    <dt>{label}</dt><dd class="figure" class.danger={is_alarming}>{figure}</dd><dd>{note}</dd>
  </div>
}
