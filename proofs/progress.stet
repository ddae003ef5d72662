// What the prover needs to know of a part that a round leaves alone.

part of progress

pub proof fn extends_itself(progress: Progress) {
  about progress.extends(progress)
  claim progress.extends(progress)

  prove every part in progress.parts { part.extends(part) } by { extends_itself(part) }
}
