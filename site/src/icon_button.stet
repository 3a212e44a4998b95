import icons { Icon }

// A small button in a row. `label` tells it from those in other rows, and `tip` is what people see.
pub view IconButton(icon: icons.Drawing, label: Str, tip: Str, on.click) {
  // The row may go when it's pressed, and the second half of a double click mustn't reach the next.
  <button
    class="ghost icon small"
    aria-label={label}
    data-tip={tip}
    on.click={if event.click_count < 2 { on.click() }}
  >
    <Icon name={icon}/>
  </button>
}
