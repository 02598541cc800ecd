// A game in which the player wires an octopus's skin to hide it from a shark.
import widgets/tabs
import widgets/toasts
import widgets/tooltips
import ./rules/seabed { Habitat }
import ./state/keys
import ./state/sea
import ./views/board { Board }
import ./views/practice { PracticePanel }
import ./views/stage { Stage }
import ./views/toolbar { Toolbar }

view Page() {
  <main class="dark" on.keydown={keys.press(event)}>
    <header class="top">
      <h1>"Wiring an " <em>"Octopus"</em> " Skin"</h1>
      <tabs.Tabs
        id="habitats"
        aria-label="Habitats"
        items={Habitat.all}
        selected={sea.habitat}
        on.select={sea.visit(value)}
      >
        view label(habitat) { {habitat.title} }
      </tabs.Tabs>
    </header>
    <tabs.Panel id="habitats" class="sea">
      <Stage/>
      <aside class="panel"><PracticePanel/></aside>
    </tabs.Panel>
    <Toolbar/>
    <Board/>
    <toasts.ToastList/>
    <tooltips.Tooltips/>
  </main>
}
