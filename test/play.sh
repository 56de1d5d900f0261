#!/bin/sh
# Starts the built server, opens its first screen in Chromium, and saves a picture in tmp/frames.png.
# It fails on a 500, or if the page is blank, or logs or throws an error.
# It's skipped if Chromium doesn't start. To have it fail instead, as in CI, remove --skip-without-chromium.
cd "$(dirname "$0")/.." || exit

# Chromium's profile is removed as soon as its main process ends. On a busy machine, its network
# helper is still saving a file there, and the removal fails with ENOTEMPTY. So this has Chromium do
# that helper's work in the main process.
if REAL_CHROME=$(command -v "${CHROME:-${CHROME_PATH:-chromium}}"); then
  export REAL_CHROME CHROME="$PWD/tmp/play-chromium"
  mkdir -p tmp || exit
  cat > "$CHROME" <<'END' && chmod +x "$CHROME" || exit
#!/bin/sh
exec "$REAL_CHROME" --enable-features=NetworkServiceInProcess2 "$@"
END
fi

exec node "$STET_ROOT/web/browser/screenshots.mjs" --skip-without-chromium "$PROGRAM" tmp/frames.png
