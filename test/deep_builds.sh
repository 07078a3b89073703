#!/bin/sh
# Runs deep.stet as JavaScript and as Wasm, whose stacks are far smaller than a native program's.
set -eu

if ! command -v node >/dev/null; then
  echo "node isn't installed" >"$SKIP_FILE"
  exit 0
fi

built=$(mktemp -d)
trap 'rm -rf "$built"' EXIT

stet build test/deep.stet --js "$built"
node "$built/deep.js"

stet build test/deep.stet --target wasm32-wasip1 -o "$built/deep.wasm"
node --no-warnings --input-type=module - "$built/deep.wasm" <<'END'
import { readFileSync } from "node:fs";
import { WASI } from "node:wasi";

const wasi = new WASI({ version: "preview1" });
const { instance } = await WebAssembly.instantiate(
  readFileSync(process.argv[2]),
  wasi.getImportObject(),
);
process.exitCode = wasi.start(instance);
END
