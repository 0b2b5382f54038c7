#!/bin/sh
# Checks that a verifier that's built as Wasm has enough stack for any list.
exec stet run test/wasm/deep_lists.stet --wasm
