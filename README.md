# Hidden Test Set Challenge

An HTTP service that scores vendors' grocery detection results against secret answers.
