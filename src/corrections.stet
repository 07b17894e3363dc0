// What becomes of a known sign when the service reads it back, and the farmer replies.

import ./background { Background, check_signs }
import ./catalog { Reply }
import ./conversation { BadConversation, was_asked }
import ./guide { Guide }

pub fn is_any_read_back(known: [Reply], replies: [Reply]) -> Bool {
  replies.any(reply => known.any(sign => sign.question == reply.question))
}

// A copy of the guide for this farm, without the signs that the replies replace.
pub fn corrected(guide: Guide, farm: Background, replies: [Reply]) -> Guide fails BadConversation {
  check_signs(guide.questions, farm.known)  // Even those that are about to be left out.

  answers = replies.filter(reply => reply.answer != :dont_know)
  standing = farm.known.filter(sign => not was_asked(sign.question, answers))
  guide.for_farm(Background { ..farm, known: standing })
}
