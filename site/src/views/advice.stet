// The bar above the map, which says where the line stands and offers the next step.
import ../state/desk
import ../words

pub view AdviceBar() {
  (headline, detail) = words.advice(desk.line)

  <div class="advice">
    <p role="status">
      <strong
        class.success={desk.line.verdict is :accepted}
        class.danger={desk.line.verdict is :too_short(_) | :collides(_)}
      >
        {headline}
      </strong>
      <span class="muted">{detail}</span>
    </p>
    if desk.selected is some(peg) {
      <button on.click={desk.make(:remove(peg))}>"Remove peg"</button>
    } else if desk.current.is_joined {
      <button on.click={desk.make(:set_joined(false))}>"Keep drawing"</button>
    } else if not desk.current.is_blank() {
      <button on.click={desk.make(:set_joined(true))}>"Join to the mine"</button>
    }
  </div>
}
