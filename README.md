# Assay plates made comparable

A TCP server that turns streamed plate readings into scores against each plate's controls.
