# Notes

## Open questions
- **Who vouches for an officer?** The spec has officers bring their own qualifications, and names no
  sign-in. So the broker believes whoever can reach its port, and belongs on a trusted network.
- **May an officer take a break that would leave a channel uncovered?** We say no: the officer stays
  on duty until someone can relieve them. Anyone can still quit at once.
- **Should anything outlast a restart?** We say no. Everyone connects again, and each channel's
  numbers start again at 1.

## Rules that always hold
1. No message has two responsible officers: a handover falls between two numbered messages.
2. Nobody is given a channel that they aren't qualified for, or more channels than their limit.
3. A channel is uncovered only when no reshuffle can cover it, and then everyone is told.
4. A reshuffle follows the shortest chain, and never uncovers one channel to cover another.
5. A break never leaves a channel uncovered.
6. Every listener gets every message of its channels, once and in order, or else is disconnected.
7. An officer who has vanished doesn't stay responsible.
