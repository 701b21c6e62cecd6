# Switchback
A TCP server that labels streamed ride requests for a pricing experiment that's switched on and off
by zone. SPEC.md says what it's for.
