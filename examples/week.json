{
  "interviews": {
    "coding": { "minutes": 60 },
    "design": { "minutes": 60 },
    "security": { "minutes": 45 },
    "values": { "minutes": 30, "panel_size": 2 }
  },
  "interviewers": [
    { "name": "Ada", "skills": ["coding", "design"], "weekly_limit": 3,
      "hours": ["Mon-Fri 09:00-17:00"], "busy": ["Tue 10:00-12:00"] },
    { "name": "Bo", "skills": ["coding", "values"], "weekly_limit": 5,
      "hours": ["Mon-Fri 09:00-17:00"], "busy": ["Mon-Fri 12:00-13:00"] },
    { "name": "Cy", "skills": ["security"], "weekly_limit": 1,
      "hours": ["Mon-Fri 09:00-17:00"] },
    { "name": "Di", "skills": ["security", "values"], "weekly_limit": 4,
      "hours": ["Mon-Fri 09:00-17:00"], "busy": ["2027-01-14..2027-01-15"] }
  ],
  "candidates": [
    { "name": "Jo", "needs": ["security", "values"], "available": ["2027-01-11 09:00-12:00"] },
    { "name": "Kim", "needs": ["coding", "values"], "available": ["2027-01-11 13:00-16:00"] },
    { "name": "Lee", "needs": ["coding", "design"], "available": ["2027-01-12 09:00-11:00"] },
    { "name": "Max", "needs": ["design", "security"], "available": ["2027-01-11 13:00-14:45"] },
    { "name": "Noor", "needs": ["coding", "security"], "available": ["2027-01-14 09:00-17:00"] }
  ],
  "bookings": {
    "Jo": { "confirmed": true, "date": "2027-01-11", "sessions": [
      { "skill": "security", "time": "09:00-09:45", "panel": ["Cy"] },
      { "skill": "values", "time": "09:45-10:15", "panel": ["Bo", "Di"] }
    ] },
    "Kim": { "confirmed": false, "date": "2027-01-11", "sessions": [
      { "skill": "coding", "time": "13:00-14:00", "panel": ["Ada"] },
      { "skill": "values", "time": "14:00-14:30", "panel": ["Bo", "Di"] }
    ] }
  }
}
