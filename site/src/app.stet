// A game in which the player wires an octopus's skin to hide it from a shark.
import widgets/tabs
import widgets/toasts
import widgets/tooltips
import ./rules/design { Design }
import ./rules/lessons
import ./rules/seabed { Habitat }
import ./state/keys
import ./state/record
import ./state/sea
import ./state/workshop
import ./views/board { Board }
import ./views/help { Help }
import ./views/practice { PracticePanel }
import ./views/report { DivePanel, ReplayPanel }
import ./views/stage { Stage }
import ./views/stars { StarRow }
import ./views/toolbar { Toolbar }
import ./views/trial { TrialPanel }

// If a wire or a slip is refused, nothing is saved and there's nothing to undo.
claim before workshop.adopt_wire(_) { Design.lay_wire returned _ or Design.slip returned _ }

view Page() {
  <main class="dark" on.keydown={keys.press(event)}>
    <header class="top">
      <h1>"Wiring an " <em>"Octopus"</em> " Skin"</h1>
      <Help/>
      <tabs.Tabs
        id="habitats"
        aria-label="Habitats"
        items={Habitat.all}
        selected={sea.habitat}
        on.select={sea.visit(value)}
      >
        view label(habitat) {
          <span class="habitat">
            <span>{habitat.title}</span> <StarRow stars={record.stars_in(habitat)}/>
          </span>
        }
      </tabs.Tabs>
    </header>
    <tabs.Panel id="habitats" class="sea">
      <Stage/>
      if sea.current_dive is none { <p class="advice">{lessons.advice(sea.habitat)}</p> }
      <aside class="panel" tabindex="-1"><SidePanel/></aside>
      if sea.current_dive is none { <TrialPanel/> }
    </tabs.Panel>
    <Toolbar/>
    <Board/>
    <toasts.ToastList/>
    <tooltips.Tooltips/>
  </main>
}

view SidePanel() {
  if sea.current_dive is some(shown) and sea.frame is some(frame) {
    if sea.phase == :diving {
      <DivePanel shown={shown}/>
    } else {
      <ReplayPanel shown={shown} stretch={frame.stretch}/>
    }
  } else {
    <PracticePanel/>
  }
}
