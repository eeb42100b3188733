# pigtrap

A package that steps a pipeline's launcher and receiver traps through vent, purge, load or unload, close door, equalize and kick.
