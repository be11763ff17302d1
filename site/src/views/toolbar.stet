import icons { Icon }
import ../state/desk
import ../state/sharing
import ./help { Help }
import ./shield { DoubleClickShield }

pub view Toolbar() {
  var shows_help = false

  <div class="tools">
    <button class="ghost" disabled={not desk.can_undo} on.click={desk.undo()}>
      <Icon name={icons.undo_2}/><span>"Undo"</span>
    </button>
    <button class="ghost" disabled={not desk.can_redo} on.click={desk.redo()}>
      <Icon name={icons.redo_2}/><span>"Redo"</span>
    </button>
    <button class="ghost" disabled={desk.current.is_blank()} on.click={desk.apply(:clear)}>
      <Icon name={icons.eraser}/><span>"Clear"</span>
    </button>
    <button class="ghost" disabled={desk.current.is_blank()} on.click={sharing.copy_link()}>
      <Icon name={icons.link}/><span>"Share"</span>
    </button>
    <button class="ghost" on.click={@shows_help = true}>
      <Icon name={icons.book_open}/><span>"Help"</span>
    </button>
  </div>
  <DoubleClickShield>
    if @shows_help {
      <Help engine={desk.mountain.engine} on.close={@shows_help = false}/>
    }
  </DoubleClickShield>
}
