// Small pieces that several views share.
import ../rules/story { Mood }

pub view MoodLabel(mood: Mood) { <span class="mood mood-{mood.name}">{mood.label}</span> }
