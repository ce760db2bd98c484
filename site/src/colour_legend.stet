// Says what the colours and lines on a post's words mean.
import icons { Icon }

pub view ColourLegend(is_on_panel: Bool) {
  <div class="colour-legend">
    if is_on_panel {
      <p>
        <Icon name={icons.pointer}/>
        <strong>"Tap any word or phrase that you don't know. Your name is never shown."</strong>
      </p>
    }
    <ul>
      <li class="muted">"What the colours mean:"</li>
      if is_on_panel { <li><span class="as-marked">"You marked it"</span></li> }
      <li><span class="as-blocked">"Waiting to be explained"</span></li>
      <li><span class="as-explained">"Explained"</span></li>
    </ul>
  </div>
}
