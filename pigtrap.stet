// Steps a pipeline's launcher or receiver trap through one run.

pub module
