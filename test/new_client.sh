# Makes the project client/ and adds the library to it, as its users would. The project's main.stet
# is read from standard input. This is a helper for other scripts, so it has no #! line.
set -eu

source=$(cat)
library=$(cd "$(dirname "$0")/../src/duel" && pwd)
stet new client tool empty
cd client
stet add "$library" night/duel
printf '%s\n' "$source" > src/main.stet
