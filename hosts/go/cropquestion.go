// Package cropquestion chooses the next question to ask a farmer about a struggling crop, or ends
// the conversation with advice or a referral. [Load] a guide once, and call [Guide.Assess] at the
// start of a conversation and after each answer, or [Guide.AssessWith] if something is already
// known about the farm.
package cropquestion

import "errors"

// A Chance is a probability in hundredths of a percent. Write it as 80 * Percent.
type Chance int

const Percent Chance = 100

// A Cause is something that may be wrong with the crop.
type Cause struct {
	ID     string // Not empty.
	Advice string // Causes that call for the same action share an advice. Not empty.
	Prior  int    // How common it is, relative to the others. At least 1.
}

// A Question asks whether the crop shows one sign.
type Question struct {
	ID           string // Not empty.
	Effort       int    // How much work it is to answer, relative to the others. At least 1.
	Prerequisite *Reply // The Yes or No that the farmer has to have given first, if any.
}

// An Answer is what a farmer said, once the service has interpreted it.
type Answer string

const (
	Yes         Answer = "yes"
	Probably    Answer = "probably"
	DontKnow    Answer = "don't know"
	ProbablyNot Answer = "probably not"
	No          Answer = "no"
)

// A Reply is the answer to the question with this id.
type Reply struct {
	Question string
	Answer   Answer
}

// A Policy says when to stop asking. Only its first two fields are needed.
type Policy struct {
	// The most questions that a farmer is asked, including those answered with DontKnow.
	QuestionLimit int
	// No advice is given with less than this. It must be over 50%.
	RequiredConfidence Chance
	// If it's set, advice that has this much is given at once, even if more answers could change it.
	AmpleConfidence Chance
	// How far Probably and ProbablyNot are trusted. It must be over 50%. At the default of 75%,
	// Probably is taken to be said three times as often when the sign is there as when it isn't.
	HedgeConfidence Chance
	// How many runs of answers one call may try, to show that no question is worth asking. If that
	// isn't enough to tell, a question is asked. The default is 1,000,000.
	LookaheadLimit int
}

// Estimates returns the chance that a farmer answers yes to a question, if this is the cause. For a
// follow-up, that's among the farmers who met its prerequisite.
type Estimates func(question, cause string) (Chance, error)

// An Assessment says what to do next, and what's likely to be wrong.
type Assessment struct {
	Step    Step
	Ranking []RankedCause // The causes that are still possible, likeliest first.
}

// A RankedCause is a cause, with the case for it.
type RankedCause struct {
	ID          string
	Advice      string
	Probability float64 // From 0 to 1.
	// The replies that would each make this cause likelier, alone or after just their prerequisites.
	FavoredBy []Reply
}

// A Background is what's known about a farm without asking. Either list may be empty. Don't put one
// fact in both, or it will count twice.
type Background struct {
	// Known signs, in any order. Their questions are never asked, and they don't use up the question
	// limit. A follow-up waits, and changes nothing, until its prerequisite is met by a reply or by a
	// known sign that counts. A DontKnow only keeps its question from being asked. The farmer can
	// correct a sign, as [Guide.AssessWith] describes.
	Known  []Reply
	Priors []LocalPrior
}

// A LocalPrior takes the place of a cause's Prior for one call. Other causes keep theirs.
type LocalPrior struct {
	Cause string
	Prior int // At least 1.
}

// A FarmAssessment is an [Assessment] that also says what became of the known signs. It's a type of
// its own so that code which builds, prints or encodes an Assessment isn't affected by them.
type FarmAssessment struct {
	Step    Step
	Ranking []FarmCause // The causes that are still possible, likeliest first.
	Waiting []Reply     // The known signs whose prerequisites haven't been met, in the order given.
}

// A FarmCause is a [RankedCause], whose FavoredBy has only replies, and its known signs.
type FarmCause struct {
	RankedCause
	// The known signs that count and favor this cause, judged as replies are, in the order given.
	FavoredByKnown []Reply
}

// A Step is an [Ask], an [Advise] or a [Refer].
type Step interface{ isStep() }

// Ask has the id of the next question.
type Ask struct{ Question string }

// Advise ends the conversation with an advice that has the required confidence.
type Advise struct {
	Advice     string
	Confidence float64 // The total probability of the causes that call for it, from 0 to 1.
}

// Refer ends the conversation by sending the farmer to a field officer.
type Refer struct{ Reason Reason }

func (Ask) isStep()    {}
func (Advise) isStep() {}
func (Refer) isStep()  {}

// A Reason says why there's no advice.
type Reason string

const (
	LimitReached       Reason = "the question limit was reached"
	NothingWorthAsking Reason = "no further answers could lead to advice"
	NoCauseFits        Reason = "no known cause fits the answers"
)

// Each error from this package wraps one of these.
var (
	ErrCatalog      = errors.New("cropquestion: bad catalog")
	ErrEstimate     = errors.New("cropquestion: bad estimate")
	ErrConversation = errors.New("cropquestion: bad conversation")
	// An id wasn't UTF-8, or the library couldn't finish the call.
	ErrStopped = errors.New("cropquestion: call stopped")
)
