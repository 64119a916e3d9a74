// What the page says about pieces, squares and parcels.
import ../rules/building { Tool }
import ../rules/layout { Refusal }
import ../rules/paper { Paper }

pub fn money(amount: Int) -> Text { "${amount}" }

pub table refusal(reason: Refusal) -> Str {
  :no_ground      => "There's no floor there to build on."
  :bolted_down    => "That's bolted down. Drag belts to it or from it."
  :wrapper_abroad => "Wrappers can stand only in the yard, where the paper is kept."
  :out_of_stock   => "The yard has none of that paper."
}

pub fn tool_name(tool: Tool) -> Text {
  match tool {
    :belt => "Belt"
    :wrapper(paper) => "Wrapper with {paper.name}"
    :unwrapper => "Unwrapper"
    :switch(looks_for) => "Switch for {outside(looks_for)}"
    :eraser => "Eraser"
  }
}

pub fn tool_help(tool: Tool) -> Text {
  match tool {
    :belt => "Drag across the floor to lay belts. Click a belt to turn it."
    :wrapper(paper) => "Click in the yard for a wrapper, which adds a layer of {paper.name}."
    :unwrapper => "Click for an unwrapper, which takes off the outermost layer."
    :switch(looks_for) => "Click for a switch that picks out {outside(looks_for)} parcels. "
      + "Drag belts out of it, or click it again to swap its exits."
    :eraser => "Click or drag to clear squares."
  }
}

fn outside(outermost: Paper?) -> Str { outermost?.name else "bare" }
