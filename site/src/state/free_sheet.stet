// The sheet on Read it back. It's saved apart from the progress.
import storage
import ../rules/sheet { Command, Sheet }

live saved = storage.slot("six-keys.sheet", Sheet())
pub live sheet = @saved.value

pub fn apply(command: Command) { @saved.change(it => it.apply(command)) }
