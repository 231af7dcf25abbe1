# Custodians of a Split Key

An HTTP service that records who holds, and has ever held, the pieces of an election key.
