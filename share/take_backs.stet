// A break's page lists a member who has closed it by taking a session back for this many days,
// counting that day as the first.
pub const days_listed = 30

// The code of a refusal that the page turns into a question.
pub const would_close = "would_close"
