// A candidate's day, as requests and reports give it. It may or may not keep the rules.
import json { Json }
import ./times { Date, Span }

pub data Session { skill: Text, time: Span, panel: List<Text> }

// The sessions are in order of time.
pub data Booking { confirmed: Bool, date: Date, sessions: List<Session> }
pub Booking is Json

// The keys are candidates' names.
pub type Bookings = Map<Text, Booking>
