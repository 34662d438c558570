// The workbench, where a cam and a tool are chosen.
import icons { Icon }
import widgets/tabs
import ../edits
import ../history
import ../playback
import ../rules/cam { Cam, in_mm }
import ../rules/carving { Tool }
import ../rules/shaft { Drive, Joint }
import ../selection
import ../workshop
import ./lathe { Lathe }
import ./lobe_controls { LobeControls }
import ./stage { CloseUp }

table tool_name(tool: Tool) -> Str {
  :shape  => "Shape"
  :pencil => "Pencil"
  :sand   => "Sand"
  :move   => "Move"
}

table tool_advice(tool: Tool) -> Str {
  :shape  => "Drag where the edge should be. Gentle ramps are cut for you. They end at the brass plate, so near it the edge comes only as close as a ramp can, and a press over it carves nothing."
  :pencil => "Draw the exact outline, with any cliffs and notches."
  :sand   => "Rub over a rough patch to smooth it."
  :move   => "Drag a lobe to slide it, here or in its lane below. Drag a handle to slide just that side."
}

table joint_advice(joint: Joint) -> Str {
  :waist => "More wood leans the body in."
  :neck  => "More wood tilts the head back."
  :arm   => "More wood swings the arm up, and less swings it back."
}

pub view Bench() {
  <tabs.Tabs
    id="cams"
    class="cams"
    aria-label="Cams"
    items={Drive.all}
    selected={selection.drive}
    on.select={selection.choose_drive(value)}
  >
    view label(drive) {
      <span class="cam-tab joint-{drive.joint.name}">
        <small>"{drive.side.owner}’s "</small>
        {drive.joint.name}
      </span>
    }
  </tabs.Tabs>
  <tabs.Panel id="cams" class="bench">
    <CloseUp/>
    <Lathe/>
    <Reading/>
    <Tools/>
    if selection.tool == :move { <LobeControls/> }
    <p class="advice">"{tool_advice(selection.tool)} {joint_advice(selection.drive.joint)}"</p>
    <Replacements/>
  </tabs.Panel>
}

view Reading() {
  live lift = in_mm(workshop.show.rod(selection.drive, playback.frame).lift())
  live direction = if @lift < 0.0 { "down" } else { "up" }

  <p class="reading">
    "At {playback.frame}° this rod is "
    <strong>
      if @lift == 0.0 { "at rest" } else { "{@direction} {@lift.abs().to_fixed(1)} mm" }
    </strong>
  </p>
}

view Tools() {
  <div class="tools">
    <div class="segmented" role="group" aria-label="Tool">
      for tool in Tool.all {
        <button aria-pressed={selection.tool == tool} on.click={selection.choose_tool(tool)}>
          {tool_name(tool)}
        </button>
      }
    </div>
    <button
      class="icon ghost"
      aria-label="Undo"
      data-tip="Undo"
      disabled={not history.can_undo}
      on.click={workshop.undo_or_redo(:undo)}
    >
      <Icon name={icons.undo_2}/>
    </button>
    <button
      class="icon ghost"
      aria-label="Redo"
      data-tip="Redo"
      disabled={not history.can_redo}
      on.click={workshop.undo_or_redo(:redo)}
    >
      <Icon name={icons.redo_2}/>
    </button>
  </div>
}

view Replacements() {
  live partner = selection.drive.partner()

  <div class="tools">
    <button
      class="small"
      disabled={selection.wheel == workshop.shaft.cams[Int(@partner)]}
      on.click={edits.copy_from_partner()}
    >
      <Icon name={icons.copy_plus}/>
      "Trace {@partner.label()}"
    </button>
    <button
      class="small"
      disabled={selection.wheel == Cam.blank()}
      on.click={edits.start_from_blank()}
    >
      <Icon name={icons.circle}/>
      "Fresh blank"
    </button>
  </div>
}
