// The row of brushes under a floor that's being designed.
import icons { Icon }
import ../art/fixtures { Bridge, Door }
import ../art/ground { Swatch }
import ../rules/brush { Brush }
import ../rules/design { most_chutes }
import ../rules/floor { Address }
import ../rules/paper { Paper }
import ../workbench/rack { Drawer, Rack, ToolButton }
import ./design_words
import ./easel { easel }

pub const countries: List<Brush> = Paper.all.map(paper => Brush.land(paper))
pub const chutes: List<Brush> = List.filled_by(most_chutes, i => Brush.chute(i + 1))
pub const doors: List<Brush> = Address.all.map(address => Brush.door(address))
const grounds: List<Brush> = [Brush.gap, Brush.land(none)] + countries

pub view Palette(paints: easel) {
  <Rack is_crowded>
    <Brushes title="Ground" brushes={grounds} paints={paints}/>
    <Brushes title="Chutes" brushes={chutes} paints={paints}/>
    <Brushes title="Doors" brushes={doors} paints={paints}/>
    <Brushes title="Cross" brushes={[Brush.crossing]} paints={paints}/>
    <Brushes title="Erase" brushes={[Brush.eraser]} paints={paints}/>
  </Rack>
}

view Brushes(title: Str, brushes: List<Brush>, paints: easel) {
  <Drawer title={title}>
    for i, brush in brushes key i {
      <ToolButton
        label={design_words.brush_name(brush)}
        is_in_hand={paints.brush == brush}
        on.pick={paints.pick(brush)}
      >
        if brush == :eraser { <Icon name={icons.eraser}/> } else { <Picture brush={brush}/> }
      </ToolButton>
    }
  </Drawer>
}

view Picture(brush: Brush) {
  <svg viewBox="-34 -34 68 68" aria-hidden="true">
    match brush {
      :land(country) => <Swatch country={country}/>
      :chute(number) => {
        <path class="hopper" d="M-24 -23h38v8l12 3v24l-12 3v8h-38z"/>
        <text x="-4" y="11">"{number}"</text>
      }
      :door(address) => <Door address={address} country={none} gifts={0}/>
      :crossing => {
        <Bridge heading={:right}/>
        <rect class="gate paper-red" x="-18" y="-24" width="11" height="48" rx="3"/>
        <path class="way" d="M6 -11l11 11l-11 11"/>
      }
      else => <rect class="gap" x="-24" y="-24" width="48" height="48" rx="8"/>
    }
  </svg>
}
