// What the game says about how to play it, and whom the player can name.
import ./cast { Suspect }

pub const guide = """
  Each witness is one executed instruction, and tells the truth. Keep track of
  the fatal bit as it moves, and ask about the value that brought it. If no
  value did, ask why. The murderer's fatal bit doesn't follow from what they
  read. Someone who got a different bit wrong is only a red herring.

  These cost a question, unless you've heard the answer already:
    a, b          who wrote that value?
    why           which branch or call made you do it?
    3a, 3why      the same, of testimony 3
    hint          ask Hercule Pointer where the trail leads

  These rerun the evening, and cost one of your three reconstructions:
    suppose 3 bit 7             with that bit of testimony 3's result flipped
    suppose 3 left 0110 0011    with that as its result
  One change can spread, so even the right bit may not save the victim.

  These are free:
    3             read testimony 3 again
    notes         list what you've heard, and the leads still open
    cast          list the suspects
    code NAME     read a suspect's bytecode
    accuse NAME   end the case, rightly or wrongly
    give up       have Hercule Pointer solve it
    quit

  """

pub fn cast_list() -> Text {
  Suspect.all
    .map(
      suspect => "  {suspect.name.pad_end(11)}{suspect.full_name.pad_end(15)}fond of {suspect.pastime}\n"
    )
    .join("")
}

// The reply to a command that should have named one suspect, and didn't.
pub fn name_wanted(command: Str) -> Text {
  "Name one of these, as in \"{command} butler\".\n{cast_list()}"
}
