# A helper for the scripts that follow README.md. They set $project, and then source this.

# Prints the blocks of language $2 in the section titled $1, or just the one numbered $3.
shown() {
  awk -v title="## $1" -v fence="\`\`\`$2" -v wanted="${3:-0}" '
    /^## / { in_section = $0 == title }
    /^```/ { in_block = in_section && $0 == fence; count += in_block; next }
    in_block && (wanted == 0 || wanted == count) { print; found = 1 }
    END { exit !found }
  ' "$project/README.md"
}
