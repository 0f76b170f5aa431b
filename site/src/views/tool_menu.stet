import icons { Icon }
import widgets/menus
import widgets/toasts
import ../examples { Example }
import ../names { drawn_tool_name }
import ../rules/tool { Tool }
import ../session
import ../shelf

pub view ToolMenu() {
  <menus.Menu>
    view label() { "Open a tool"<Icon name={icons.chevron_down}/> }
    for example in Example.all {
      <ToolItem tool={example.tool()} detail={example.lesson}/>
    }
    for saved in shelf.tools key saved.name {
      <ToolItem
        tool={saved}
        detail="Yours: {saved.chambers.size.with_noun("chamber", "chambers")}, {saved.lot.size.with_noun("wafer", "wafers")}."
      />
    }
    if session.saved_tool is not none {
      <hr/>
      <menus.MenuItem on.click={delete(session.tool)}>
        <Icon name={icons.trash_2}/>"Delete {drawn_tool_name(session.tool)}"
      </menus.MenuItem>
    }
  </menus.Menu>
}

action delete(deleted: Tool) {
  overlap if running

  shelf.remove(deleted)
  session.open_tool(Example.two_products.tool())
  if await toasts.show_with_button("Deleted {drawn_tool_name(deleted)}.", "Undo") {
    session.open_tool(shelf.restore(deleted))
  }
}

view ToolItem(tool: Tool, detail: Str) {
  <menus.RadioItem
    aria-label="Open {tool.name}"
    checked={tool == session.tool}
    on.click={session.open_tool(tool)}
  >
    <span class="lines">{drawn_tool_name(tool)}<small class="muted">{detail}</small></span>
  </menus.RadioItem>
}
