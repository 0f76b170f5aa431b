// How the page names things. People count wafers and moves from 1.
import ./rules/tool { Place, Tool }

pub fn wafer_name(wafer: Size) -> Text { "W{wafer + 1}" }

pub fn place_name(tool: Tool, place: Place) -> Text {
  match place {
    :load_port => "Load port"
    :chamber(chamber) => tool.chambers[chamber]
    :unload_port => "Unload port"
  }
}

pub fn seconds(count: Int) -> Text { "{count.with_commas()} s" }
