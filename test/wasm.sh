#!/bin/sh
# Checks that a verifier that's built as Wasm has enough stack for any list.
exec stet run test/deep_lists.stet --wasm
