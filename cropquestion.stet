// Chooses the next question to ask a farmer about a struggling crop, or ends the conversation with
// advice or a referral.

import ./src/guide
