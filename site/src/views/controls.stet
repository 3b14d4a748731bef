// The buttons above and below the scene.
import icons { Icon }
import widgets/menus
import ../commands { Deed }
import ../rules/animals { Animal }
import ../rules/fit { Tolerance }
import ../studio
import ../tools

pub view DrawingTools() {
  <div class="tools">
    <div class="segmented" role="group" aria-label="Tool">
      <DeedButton deed={:chalk} icon={icons.pencil} aria-pressed={tools.in_hand == :chalk}/>
      <DeedButton deed={:sponge} icon={icons.eraser} aria-pressed={tools.in_hand == :sponge}/>
      <DeedButton deed={:turn} icon={icons.arrow_left_right} aria-pressed={tools.in_hand == :turn}/>
    </div>
    <div class="buttons">
      <IconButton deed={:undo} icon={icons.undo_2}/>
      <IconButton deed={:redo} icon={icons.redo_2}/>
      <DeedButton class="ghost" deed={:clear} icon={icons.trash_2}/>
      <AnimalMenu/>
    </div>
  </div>
  <DeedButton class="primary" deed={:unveil} icon={icons.landmark}/>
}

pub view CraneControls() {
  <div class="buttons" role="group" aria-label="Match">
    <span class="caption">"Match"</span>
    <div class="segmented">
      for tolerance in Tolerance.all {
        <button
          aria-pressed={studio.works.tolerance == tolerance}
          on.click={studio.set_tolerance(tolerance)}
        >
          {tolerance.label}
        </button>
      }
    </div>
  </div>
  <div class="buttons">
    <IconButton deed={:pause} icon={icons.pause} aria-pressed={studio.is_paused}/>
    <IconButton deed={:hurry} icon={icons.fast_forward} aria-pressed={studio.is_hurrying}/>
    <IconButton deed={:help} icon={icons.circle_question_mark}/>
  </div>
}

view AnimalMenu() {
  <menus.Menu class="ghost">
    view label() { <Icon name={icons.rabbit}/><span>"Animals"</span> }
    for animal in Animal.all {
      <menus.MenuItem on.click={commands.start_over(animal.lines())}>{animal.label}</menus.MenuItem>
    }
  </menus.Menu>
}

view DeedButton(deed: Deed, icon: icons.Drawing, ...button) {
  <button disabled={not commands.is_possible(deed)} on.click={commands.run(deed)} ...>
    <Icon name={icon}/>
    <span>{commands.label(deed)}</span>
  </button>
}

view IconButton(deed: Deed, icon: icons.Drawing, ...button) {
  <button
    class="ghost icon"
    aria-label={commands.label(deed)}
    data-tip={commands.label(deed)}
    disabled={not commands.is_possible(deed)}
    on.click={commands.run(deed)}
    ...
  >
    <Icon name={icon}/>
  </button>
}
