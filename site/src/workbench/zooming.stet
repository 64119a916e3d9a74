// The part on zooming and panning, in both "How to play" and "How to design".

pub view Zooming() {
  <h3>"Zooming and panning"</h3>
  <ul>
    <li>"The buttons under the floor zoom in, zoom out and show all of it."</li>
    <li>"Two fingers pinch and pan. One finger builds, and a second calls off its drag."</li>
    <li>
      "To pan with a mouse, drag with the middle button, or turn the wheel, with Shift to go "
      "sideways. With Ctrl, the wheel zooms."
    </li>
  </ul>
}
