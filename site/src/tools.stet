// The tool that's in hand, and the switch for "Suggest dabs", which the browser remembers.
import storage
import ./gold { Tool }

pub var in_hand = Tool.brush

live saved_advice = storage.slot("wants_advice", true)
pub live wants_advice = @saved_advice.value

pub fn pick_up(tool: Tool) { @in_hand = tool }
pub fn want_advice(is_wanted: Bool) { @saved_advice.set(is_wanted) }
